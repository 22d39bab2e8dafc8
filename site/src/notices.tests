// On a phone, a notice keeps out of the puzzle's way. Sizes here are in pixels.
import test_tabs { BoundingBox, BrowserTab, css, wait }

import ./helpers { four_corners }
import ./player { fish_shown, open_saved_draft, touch }
import ./ruler { is_inside, window_of }

with test_tabs

fn open_four_corners(width: Int, height: Int) -> BrowserTab {
  tab = open_saved_draft("Four corners", four_corners(), has_touch_screen: true)
  tab.resize(width, height)
  tab
}

fn expect_notice(tab: BrowserTab, window: BoundingBox, words: Str) {
  puzzle = tab.bounding_boxes(css("#water, .toolbar, .conditions"))
  notices = tab.bounding_boxes(css(".toasts, .toast, #notices"))
  expect notices.filter(notice => puzzle.any(part => part.overlaps(notice))) == []

  text = css(".toast span, #notices span", showing: words)
  box = tab.bounding_box(text)
  expect is_inside(box, window) and notices.any(notice => is_inside(box, notice))
  expect not tab.overflows_horizontally(text)

  // This fails if anything lies over the words.
  tab.point_at(text, box.width / 2.0, box.height / 2.0)
}

test "three quick refusals leave the puzzle in view, and the next touch places a fish" {
  (width, height) = each((390, 800), (375, 553), (844, 390))
  tab = open_four_corners(width, height)
  for place in [(900, 330), (970, 150), (700, 195)] {
    touch(tab, [place])
    wait(300ms)
  }

  window = window_of(width, height)
  expect_notice(tab, window, "A fish can't be that near another.")
  in_view = tab.bounding_boxes(css("#water .fish, .toolbar, .condition"))
  expect in_view.count(part => is_inside(part, window)) == 12
  touch(tab, [(150, 250)])
  expect fish_shown(tab)[8..] == ["snapper 150 250"]
}
