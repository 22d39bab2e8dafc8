import test_tabs { BrowserTab, css, open_tab }

import ./player { drag, is_solved, numbers_in, open_round }
import ./rounds { Round }
import ./ruler { Area, Ruler }
import ./viewport { laptop, upright_phone }

with test_tabs

// This goes only by the line that's drawn.
fn follow_hint(tab: BrowserTab) {
  [x1, y1, x2, y2] = numbers_in(tab, ".hint", "d") else panic("a hint is a line")
  ys = [200.0, 700.0].map(x => (y1 + (y2 - y1) * (x - x1) / (x2 - x1)).to_int_clamped())
  drag(tab, 200, ys[0], 700, ys[1])
}

test "following the hints wins the round" {
  tab = open_round(2)
  tab.click("Hint")
  expect tab.is_visible("Try a curtain along the dashed line.")
  follow_hint(tab)
  expect tab.count(css(".hint")) == 0
  tab.click("Hint")
  expect tab.is_disabled("Hint")
  follow_hint(tab)
  expect is_solved(tab)
  tab.click("Round 3")
  expect tab.count(css(".hint")) == 0
}

test "the screen has a hint along the hidden curtain, however the water stands" {
  window = each(laptop, upright_phone)
  tab = open_round(2, window: window)
  tab.click("Hint")
  hidden = Round.sand_flats.puzzle().solution[0]
  (from, to) = (window.turned(spot_of(hidden.from)), window.turned(spot_of(hidden.to)))
  beyond = (to - from).normalize_or_zero() * 1300.0
  expect Ruler(tab).areas(".hint")[0].matches(Area.around([from - beyond, from + beyond]))
}

test "round 1 alone demonstrates a drag, while it has no curtain and no hint" {
  tab = open_tab("/")
  expect tab.count(css(".demonstration")) == 1
  for (button, shown) in [
    ("Add", 0), ("Undo", 1), ("Make a school", 0), ("Round 5", 0), ("Round 1", 1), ("Hint", 0),
  ] {
    tab.click(button)
    expect tab.count(css(".demonstration")) == shown
  }
}
