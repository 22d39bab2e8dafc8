// A phone shows the whole puzzle at once, whichever way it's held. Sizes here are in pixels.
import test_tabs { BoundingBox, css }

import ./player { drag, open_round }

with test_tabs

fn is_inside(inner: BoundingBox, outer: BoundingBox) -> Bool {
  outer.x <= inner.x
    and inner.x + inner.width <= outer.x + outer.width
    and outer.y <= inner.y
    and inner.y + inner.height <= outer.y + outer.height
}

test "a phone shows the water, the buttons and the three conditions of round 10 together" {
  (width, height) = each((844, 390), (390, 800))
  tab = open_round(10)
  drag(tab, 470, 100, 470, 500)
  drag(tab, 100, 330, 800, 330)
  tab.resize(width, height)
  expect tab.texts(css(".condition small"))
    == ["3 are still mixed", "Now 4, 5, 7, 8", "4 of 4 pairs"]

  window = BoundingBox { x: 0.0, y: 0.0, width: F64(width), height: F64(height) }
  parts = tab.bounding_boxes(css("#water, .toolbar button, .condition"))
  expect parts.count(part => is_inside(part, window)) == 10

  marks = tab.bounding_boxes(css("#water .fish-art, .heart, .float"))
  for tag in tab.bounding_boxes(css(".tag rect")) {
    expect is_inside(tag, parts[0]) and not marks.any(mark => mark.overlaps(tag))
  }
}
