import test_tabs { BrowserTab, css }

import ./player { drag, open_four_corners, open_round, point }
import ./viewport { desktop }

with test_tabs

fn shows_the_hand(tab: BrowserTab, x: Int, y: Int) -> Bool {
  point(tab, x, y)
  tab.count(css("#water.can-grab")) == 1
}

test "in the draft, the mouse shows a hand over any fish, and over a curtain only with its tool" {
  tab = open_four_corners(window: desktop)
  for tool in ["Snapper", "Pair", "Curtain"] {
    tab.click(tool)
    expect shows_the_hand(tab, 200, 150) and not shows_the_hand(tab, 400, 100)
    expect shows_the_hand(tab, 500, 250) == (tool == "Curtain")
  }
}

test "in a round, the mouse shows a hand over a curtain, but not over a fish" {
  tab = open_round(2, window: desktop)
  drag(tab, 470, 100, 470, 500)
  expect shows_the_hand(tab, 470, 300) and not shows_the_hand(tab, 547, 193)
}
