// On a tall, narrow screen the water is drawn with x and y swapped, so that it can be larger. The
// puzzle is the same, and anything in the class `upright` is swapped back.
pub var is_tall = measure()

fn measure() -> Bool {
  Window.matches_media("(max-width: 860px) and (orientation: portrait)")
}

pub var is_phone = fits_a_phone()

fn fits_a_phone() -> Bool {
  upright = "(max-width: 600px) and (orientation: portrait)"
  sideways = "(max-width: 960px) and (max-height: 500px) and (orientation: landscape)"
  Window.matches_media(upright) or Window.matches_media(sideways)
}

task follow_the_window {
  loop {
    await Window.wait_for(["resize"])
    @is_tall = measure()
    @is_phone = fits_a_phone()
  }
}
