// A drag is given places in the puzzle, but the floats are read back as the screen shows them. On
// end, x and y are swapped, and the water is 660 across and 1000 down.
import test_tabs { BrowserTab, css, wait }

import ./player { drag, is_solved, open_round, touch }
import ./rounds { Round }
import ./ruler { Ruler }
import ./viewport { Viewport, laptop, resize, upright_phone }

with test_tabs

fn floats(tab: BrowserTab) -> List<Int> {
  Ruler(tab).places(".float").flat_map(it => [it.x.to_int_clamped(), it.y.to_int_clamped()])
}

test "each key moves a curtain the way that the help says, however the water stands" {
  window = each(laptop, upright_phone)
  tab = open_round(2, window: window)

  // Either way, this curtain runs down the left of the screen.
  if window.is_tall() { drag(tab, 100, 30, 500, 30) } else { drag(tab, 30, 100, 30, 500) }
  for (key, expected) in [
    ("left", [22, 100, 22, 500]),
    ("right", [38, 100, 38, 500]),
    ("up", [30, 92, 30, 492]),
    ("down", [30, 108, 30, 508]),
    ("e", [35, 100, 25, 500]),
    ("q", [25, 100, 35, 500]),
  ] {
    tab.press(key)
    expect floats(tab) == expected
    tab.press("escape")
  }
}

test "on a phone, a finger slides a curtain, swings it and takes it out" {
  tab = open_round(2, window: upright_phone)
  touch(tab, [(470, 100), (470, 500)])

  // This is 15 pixels off the curtain, which is near enough for a finger but not for a mouse.
  touch(tab, [(497, 620), (747, 620)])
  expect floats(tab) == [100, 720, 500, 720]
  touch(tab, [(720, 500), (750, 600)])
  expect floats(tab) == [100, 720, 600, 750]
  touch(tab, [(735, 350), (1040, 350)])
  expect floats(tab).is_empty()
}

test "on a phone, the whole water and every tool are in the window, and the tools work" {
  tab = open_round(2, window: upright_phone)
  (water, tools) = (tab.bounding_box(css("#water")), tab.bounding_boxes(css(".toolbar button")))
  expect (water.width / water.height).is_near(0.66, 0.001) and water.width > 350.0
  expect tools.size == 6 and not tools.any(tool => tool.overlaps(water))
  for box in tools + [water] {
    expect box.x >= 0.0 and box.x + box.width <= 390.0
    expect box.y >= 0.0 and box.y + box.height <= 800.0
  }

  added: List<Int> = [180, 500, 480, 500]
  for (tool, has_curtain) in [
    ("Add", true), ("Undo", false), ("Redo", true), ("Remove", false), ("Undo", true),
    ("Clear", false),
  ] {
    tab.tap(tool)
    expect floats(tab) == if has_curtain { added } else { [] }
  }
}

test "turning a phone keeps the curtains, and a finger still lays one where it goes" {
  tab = open_round(2, window: upright_phone)
  touch(tab, [(470, 100), (470, 500)])
  resize(tab, Viewport(800, 390))
  expect floats(tab) == [470, 100, 470, 500]
  touch(tab, [(720, 100), (720, 300)])
  expect floats(tab) == [470, 100, 470, 500, 720, 100, 720, 300]
  resize(tab, upright_phone)
  expect floats(tab) == [100, 470, 500, 470, 100, 720, 300, 720]
  tab.reload()
  expect floats(tab) == [100, 470, 500, 470, 100, 720, 300, 720]
}

test "on a phone, a round can be won by finger, and its result fits in the water" {
  tab = open_round(7, window: upright_phone)
  for it in Round.cove.puzzle().solution {
    touch(tab, [(it.from.x, it.from.y), (it.to.x, it.to.y)])
  }

  expect is_solved(tab)
  wait(3s)
  (water, card) = (tab.bounding_box(css("#water")), tab.bounding_box(css(".result")))
  expect water.x < card.x and card.x + card.width < water.x + water.width
  expect water.y < card.y and card.y + card.height < water.y + water.height
  tab.tap("Next round")
  expect tab.is_visible("Kelp forest")
}
