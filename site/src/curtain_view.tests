import test_tabs
import vectors { vec2 }

import ./geometry { Spot, spot_of }
import ./helpers { line }
import ./player { hold, numbers_in, open_round }
import ./ruler { Area, Ruler }
import ./viewport { laptop, upright_phone }

with test_tabs

// The last two have both floats in one corner, and so have the furthest to go.
const samples: List<Curtain> = [
  line(470, 100, 470, 300), line(950, 480, 800, 480), line(300, 600, 380, 400),
  line(20, 20, 140, 98), line(980, 640, 860, 562),
]

// Spots on the curtain's line, from one edge of the water to the other.
fn across_the_water(curtain: Curtain) -> List<Spot> {
  water = Area { low: vec2(0.0, 0.0), high: vec2(1000.0, 660.0) }
  (from, to) = (spot_of(curtain.from), spot_of(curtain.to))
  List.filled_by(2001, i => from.mix(to, F64(i - 1000) / 100.0)).filter(spot => water.holds(spot))
}

test "a curtain is drawn through its floats, and right across the water" {
  set_time_limit(2m)
  window = each(laptop, upright_phone)
  tab = open_round(2, window: window)
  for curtain in samples {
    (from, to) = (window.turned(spot_of(curtain.from)), window.turned(spot_of(curtain.to)))
    hold(tab, curtain.from.x, curtain.from.y, curtain.to.x, curtain.to.y)
    ruler = Ruler(tab)
    expect ruler.places(".float") == [from, to]

    // These are the glow, the thread and two layers of bubbles.
    layers = ruler.areas(".stream > *")
    expect layers.size == 4
    for layer in layers {
      expect across_the_water(curtain).all(spot => layer.holds(window.turned(spot)))
      expect (to - from).normalize_or_zero().cross(layer.middle() - from).abs() < 0.5
    }

    // A box doesn't tell which of its diagonals the line is on, but the angle does.
    angle = numbers_in(tab, ".stream", "transform")[2].to_radians()
    run = spot_of(curtain.to) - spot_of(curtain.from)
    expect vec2(angle.cos(), angle.sin()).cross(run).abs() < 0.01
    tab.press("escape")
    tab.pointer_up()
  }
}
