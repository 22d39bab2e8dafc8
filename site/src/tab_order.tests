// Tab stops only on what the keys can use. These need Chromium, which has rules of its own for
// which parts of an SVG can have the focus.
import test_tabs { BrowserTab, css, wait }

import ./player { drag, handles, open_four_corners, open_round, press_keys, share, solve }
import ./rounds { Round }
import ./viewport { desktop, resize }

with test_tabs

test "in play, Tab picks each curtain straight away, even after a visit to the draft" {
  (tab, visits_the_draft) = (open_round(12), each(false, true))
  resize(tab, desktop)
  if visits_the_draft {
    tab.click("Make a school")
    tab.press("s")
    tab.click("Round 12")
  }

  for x in [20, 980] { drag(tab, x, 100, x, 500) }
  press_keys(tab, "tab right")
  expect handles(tab, 1) == [28, 100, 28, 500]
  press_keys(tab, "tab left")
  expect handles(tab, 2) == [972, 100, 972, 500]
}

test "in the draft, Tab picks each fish, and shows which" {
  tab = open_four_corners()
  tab.focus("How to play")
  for number in 1..=8 {
    tab.press("tab")
    expect tab.is_focused(css("#fish-{number}")) and tab.count(css(".halo")) == 1
    expect tab.bounding_box(css("#fish-{number}:focus-visible .halo")).width > 40.0
  }
}

// Walks from the page's first control to its last, and expects every stop to show.
fn expect_stops(tab: BrowserTab, in_the_water: Int) {
  controls = "button:enabled, input, select"
  stops = tab.bounding_boxes(css(controls)).size + in_the_water
  tab.focus("Round 1")
  var seen_in_the_water = 0
  for _ in 1..stops {
    tab.press("tab")
    expect tab.count(css(":is({controls}, .curtain.selected, .fish:has(.halo)):focus")) == 1
    seen_in_the_water += tab.count(css("#water :focus"))
  }

  expect seen_in_the_water == in_the_water
}

test "every stop of Tab shows, in the draft, a made school, a round and a result" {
  set_time_limit(2m)
  tab = open_four_corners()
  expect_stops(tab, 10)
  tab.visit(share(tab))
  expect_stops(tab, 0)
  for button in ["Round 7", "Hint", "Add", "Add"] { tab.click(button) }
  expect_stops(tab, 2)
  tab.click("Clear")
  solve(tab, Round.cove.puzzle())
  wait(3s)
  expect_stops(tab, 0)
}
