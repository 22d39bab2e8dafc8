// What kind of window the page is in. This is the one place that says what counts as a phone. The
// style sheets go by the classes that app.stet puts on the page, such as `sideways-phone`.

table Shape      | query: Literal {
  upright_phone  | "(max-width: 600px) and (orientation: portrait)"
  sideways_phone | "(max-width: 960px) and (max-height: 500px) and (orientation: landscape)"
  tall           | "(max-width: 860px) and (orientation: portrait)"
  compact        | "(max-width: 860px)"
  small          | "(max-width: 600px)"
  narrow         | "(max-width: 359px)"
  short          | "(max-height: 661px)"
}

var shapes = shapes_of_the_window()

fn shapes_of_the_window() -> List<Shape> {
  Shape.all.filter(shape => Window.matches_media(shape.query))
}

task follow_the_window {
  loop {
    await Window.wait_for(["resize"])
    @shapes = shapes_of_the_window()
  }
}

pub live is_upright_phone = @shapes.has(:upright_phone)
pub live is_sideways_phone = @shapes.has(:sideways_phone)
pub live is_phone = @is_upright_phone or @is_sideways_phone

// These two are upright, and close up their gaps before their water has to shrink.
pub live is_short_phone = @is_upright_phone and @shapes.has(:short)
pub live is_narrow_phone = @is_upright_phone and @shapes.has(:narrow)

// Here the water is drawn with x and y swapped, so that it can be larger. The puzzle is the same,
// and anything in the class `upright` is swapped back.
pub live is_tall = @shapes.has(:tall)

// There's no room for a full-sized diver beside the water.
pub live is_compact = @shapes.has(:compact) or @is_sideways_phone

// The water is drawn at about half its size.
pub live is_small = @shapes.has(:small) or @is_sideways_phone
