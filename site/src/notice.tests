// On a phone, a notice keeps out of the puzzle's way. Sizes here are in pixels.
import test_tabs { BrowserTab, css, wait }

import ./player { fish_shown, open_four_corners, touch }
import ./ruler { is_inside }
import ./viewport { Viewport, desktop, sideways_phone, smallest_phone, upright_phone }

with test_tabs

fn expect_notice(tab: BrowserTab, window: Viewport, words: Str) {
  puzzle = tab.bounding_boxes(css("#water, .toolbar, .conditions"))
  notices = tab.bounding_boxes(css(".toasts, .toast, #notices"))
  expect notices.filter(notice => puzzle.any(part => part.overlaps(notice))) == []

  text = css(".toast span, #notices span", showing: words)
  box = tab.bounding_box(text)
  expect is_inside(box, window.box()) and notices.any(notice => is_inside(box, notice))
  expect not tab.overflows_horizontally(text)

  // So no other can lie over it.
  expect tab.texts(css(".toast span, #notices span")).size == 1
}

test "three quick refusals leave the puzzle in view, and the next touch places a fish" {
  window = each(upright_phone, Viewport(375, 553), sideways_phone)
  tab = open_four_corners(window: window, has_touch_screen: true)
  for place in [(900, 330), (970, 150), (700, 195)] {
    touch(tab, [place])
    wait(300ms)
  }

  expect_notice(tab, window, "A fish can't be that near another.")
  in_view = tab.bounding_boxes(css("#water .fish, .toolbar, .condition"))
  expect in_view.count(part => is_inside(part, window.box())) == 12
  touch(tab, [(150, 250)])
  expect fish_shown(tab)[8..] == ["snapper 150 250"]
}

// The page is scrolled to each side of where the notice changes ends, and then back to the top.
fn expect_notice_at_any_scroll(tab: BrowserTab, window: Viewport, words: Str) {
  for scroll in [22.0, 23.0, 35.0, 36.0, 100.0, 0.0] {
    tab.scroll_by(css("main"), 0.0, scroll + tab.bounding_box(css("main")).y)
    expect tab.bounding_box(css("main")).y == -scroll
    expect_notice(tab, window, words)
  }
}

test "the latest notice of any kind can be read, and is off the puzzle, on any phone at any scroll" {
  set_time_limit(2m)
  window = each(
    smallest_phone,
    upright_phone,
    Viewport(600, 700),
    Viewport(568, 320),
    sideways_phone,
    Viewport(960, 500),
  )
  tab = open_four_corners(window: window, has_touch_screen: true)

  // This is the longest, and outlasts those that follow.
  tab.visit("/#school=")
  expect_notice_at_any_scroll(tab, window, "link can't be opened")

  // One that has given way may be the latest again.
  for (place, words) in [((970, 150), "edge"), ((900, 330), "curtain"), ((970, 150), "edge")] {
    touch(tab, [place])
    expect_notice(tab, window, words)
  }

  // Stet draws this one itself, and it stays until it's dismissed.
  tab.set_storage_full(true)
  touch(tab, [(150, 250)])
  expect_notice_at_any_scroll(tab, window, "couldn't be saved")
  touch(tab, [(700, 195)])
  expect_notice(tab, window, "near another")
  wait(11s)
  expect_notice(tab, window, "couldn't be saved")
}

test "the header takes a touch through a notice, and the notice can be dismissed" {
  window = each(upright_phone, sideways_phone)
  tab = open_four_corners(window: window, has_touch_screen: true)
  touch(tab, [(970, 150)])
  tab.tap("Open water")
  tab.tap("Find a school")
  expect tab.is_visible("In open water") and tab.count(css(".toast")) == 1
  tab.tap("Dismiss")
  expect tab.count(css(".toast")) == 0
}

test "a phone shows only the latest notice, and any other window shows each of them once" {
  set_time_limit(2m)
  (window, is_phone) = each(
    (desktop, false),
    (Viewport(601, 900), false),
    (Viewport(961, 500), false),
    (Viewport(960, 501), false),
    (Viewport(600, 900), true),
    (Viewport(960, 500), true),
  )
  tab = open_four_corners(window: window, has_touch_screen: true)
  for place in [(900, 330), (970, 150), (970, 150)] { touch(tab, [place]) }
  edge = "A fish can't be that near the edge of the water."
  var expected: List<Text> = [edge]
  if not is_phone { expected.push("A fish can't touch a curtain.") }
  expect tab.texts(css(".toast span")).sorted() == expected

  wait(6s)
  expect tab.count(css(".toast")) == 0
  touch(tab, [(970, 150)])
  expect tab.texts(css(".toast span")) == [edge]
}

test "the heights that decide when a notice goes to the foot are those of the smallest phones" {
  (phone, size) = each((Phone.upright, smallest_phone), (Phone.sideways, Viewport(568, 320)))
  tab = open_four_corners(window: size, has_touch_screen: true)
  touch(tab, [(970, 150)])
  expect tab.bounding_box(css(".toast")).height == phone.strip_height
  expect tab.bounding_box(css("#water")).y.round() == phone.header_height
}
