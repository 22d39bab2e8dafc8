import test_tabs { css, open_tab }

import ./player { handles, numbers_in, open_round }
import ./rounds { Round }
import ./viewport { Viewport, upright_phone }

with test_tabs

test "each fish of the chosen round is drawn in its place, as its own kind" {
  tab = open_tab("/")
  tab.click("Round 4")
  expect tab.count(css("#water .fish")) == 21
  for i, fish in Round.coral.puzzle().school {
    drawn = "#water .fish:nth-child({i + 1})"
    expect numbers_in(tab, drawn, "transform") == [F64(fish.at.x), F64(fish.at.y)]
    expect tab.count(css("{drawn} .{fish.kind.name}")) == 1
  }
}

test "on a phone the water stands on end, and a curtain is drawn under the finger" {
  tab = open_round(2, window: upright_phone)
  expect not tab.overflows_horizontally(css("html"))
  tab.finger_down(css("#water"), 100.0, 470.0)
  tab.finger_move(css("#water"), 500.0, 470.0)
  tab.finger_up()
  expect handles(tab, 1) == [470, 100, 470, 500]
  (water, float) = (tab.bounding_box(css("#water")), tab.bounding_box(css(".end-0")))
  expect ((float.x + float.width / 2.0 - water.x) / water.width * 660.0).is_near(100.0, 1.0)
  expect ((float.y + float.height / 2.0 - water.y) / water.height * 1000.0).is_near(470.0, 1.0)
}

test "a desktop window has the toolbar under the water, and the diver and the slate beside it" {
  tab = open_round(10)
  corners = tab.bounding_boxes(css("#water, .toolbar, .buddy, .slate"))
    .map(it => (it.x.round(), it.y.round()))
  expect corners == [(22.0, 76.0), (22.0, 698.0), (968.0, 76.0), (968.0, 260.0)]
}

test "a narrow desktop window keeps its header to one row" {
  tab = open_round(10, window: Viewport(each(880, 1024, 1280), 700))
  expect tab.bounding_box(css("#water")).y.round() == 76.0
  expect not tab.overflows_horizontally(css("html, header"))
}

test "the page survives random use" {
  set_time_limit(3m)
  open_tab("/").run_random_steps(80)
}
