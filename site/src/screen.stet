// On a tall, narrow screen the water is drawn with x and y swapped, so that it can be larger. The
// puzzle is the same, and anything in the class `upright` is swapped back.
pub var is_tall = measure()

fn measure() -> Bool {
  Window.matches_media("(max-width: 860px) and (orientation: portrait)")
}

task follow_the_window {
  loop {
    await Window.wait_for(["resize"])
    @is_tall = measure()
  }
}
