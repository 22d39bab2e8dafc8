// Tab stops only on what the keys can use. These need Chromium, which has rules of its own for
// which parts of an SVG can have the focus.
import test_tabs { BrowserTab, css }

import ./helpers { four_corners }
import ./player { drag, handles, open_round, open_saved_draft }

with test_tabs

test "in play, Tab picks each curtain straight away, even after a visit to the draft" {
  (tab, visits_the_draft) = (open_round(12), each(false, true))
  tab.resize(1400, 820)
  if visits_the_draft {
    tab.click("Make a school")
    tab.press("s")
    tab.click("Round 12")
  }

  for x in [20, 980] { drag(tab, x, 100, x, 500) }
  for key in ["tab", "right"] { tab.press(key) }
  expect handles(tab, 1) == [28, 100, 28, 500]
  for key in ["tab", "left"] { tab.press(key) }
  expect handles(tab, 2) == [972, 100, 972, 500]
}

test "in the draft, Tab picks each fish, and shows which" {
  tab = open_saved_draft("Four corners", four_corners())
  tab.focus("How to play")
  for number in 1..=8 {
    tab.press("tab")
    expect tab.is_focused(css("#fish-{number}")) and tab.count(css(".halo")) == 1
    expect tab.bounding_box(css("#fish-{number}:focus-visible .halo")).width > 40.0
  }
}
