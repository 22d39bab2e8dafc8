// These play round 2, which has clear lanes down x = 470 and x = 720, and along y = 480.
import test_tabs { css }

import ./player {
  curtain_count, drag, handles, hold, leave_the_window, numbers_in, open_round, point,
}

with test_tabs

test "a drag lays a curtain, and a click doesn't" {
  tab = open_round(2)
  drag(tab, 470, 100, 474, 104)
  expect curtain_count(tab) == 0
  drag(tab, 470, 100, 470, 500)
  expect curtain_count(tab) == 1 and handles(tab, 1) == [470, 100, 470, 500]
}

test "a curtain slides by its bubbles, and swings by a handle" {
  tab = open_round(2)
  drag(tab, 470, 100, 470, 500)
  drag(tab, 475, 620, 725, 620)
  expect handles(tab, 1) == [720, 100, 720, 500]
  drag(tab, 720, 500, 750, 600)
  expect handles(tab, 1) == [720, 100, 750, 600]
  hold(tab, 20, 20, 220, 220)
  expect numbers_in(tab, "#curtain-2 .stream", "transform") == [20.0, 20.0, -135.0]
}

test "a curtain warns while it's on a fish, and slips off when it's let go" {
  tab = open_round(2)
  hold(tab, 535, 100, 535, 500)
  expect tab.count(css(".curtain.blocked")) == 1 and tab.count(css(".startle")) == 1
  expect tab.count(css(".fish[transform='translate(547 193)'] .startle")) == 1
  tab.pointer_up()
  expect tab.count(css(".curtain.blocked")) == 0 and tab.count(css(".startle")) == 0
  expect handles(tab, 1)[0] < 524
}

test "no more curtains can be laid than the round provides, until one is dragged out" {
  tab = open_round(2)
  drag(tab, 470, 100, 470, 500)
  drag(tab, 720, 100, 720, 500)
  drag(tab, 100, 480, 300, 480)
  expect curtain_count(tab) == 2
  expect tab.is_visible("All your curtains are in the water. Drag one to move it.")
  drag(tab, 470, 300, -10, 300)
  expect curtain_count(tab) == 1 and handles(tab, 1) == [720, 100, 720, 500]
  drag(tab, 100, 480, 300, 480)
  expect handles(tab, 2) == [100, 480, 300, 480]
}

test "an interrupted touch puts the curtain back" {
  tab = open_round(2)
  drag(tab, 470, 100, 470, 500)
  tab.finger_down(css("#water"), 470.0, 300.0)
  tab.finger_move(css("#water"), 547.0, 300.0)
  expect handles(tab, 1) == [547, 100, 547, 500]
  tab.cancel_touch()
  point(tab, 720, 300)
  expect handles(tab, 1) == [470, 100, 470, 500]
}

test "leaving the window puts back a curtain that's held on a fish" {
  tab = open_round(2)
  drag(tab, 470, 100, 470, 500)
  hold(tab, 470, 300, 547, 300)
  expect handles(tab, 1) == [547, 100, 547, 500]
  leave_the_window(tab)
  expect handles(tab, 1) == [470, 100, 470, 500]
}

test "a second finger doesn't disturb the first" {
  tab = open_round(2)
  tab.finger_down(css("#water"), 470.0, 100.0)
  tab.finger_down(css("#water"), 720.0, 100.0, finger: 2)
  tab.finger_move(css("#water"), 720.0, 500.0, finger: 2)
  tab.finger_up(finger: 2)
  tab.finger_move(css("#water"), 470.0, 500.0)
  tab.finger_up()
  expect curtain_count(tab) == 1 and handles(tab, 1) == [470, 100, 470, 500]
}

test "a curtain that's dropped in the thick of the school goes back to where it was" {
  tab = open_round(8)
  drag(tab, 100, 20, 900, 20)
  drag(tab, 500, 20, 500, 150)
  expect handles(tab, 1) == [100, 20, 900, 20]
  expect tab.is_visible("A curtain can't rest on a fish, and there's no gap there.")
}

test "a curtain can be dragged while another has the focus" {
  tab = open_round(2)
  drag(tab, 100, 480, 300, 480)
  drag(tab, 470, 100, 470, 400)
  tab.focus(css("#curtain-1"))
  tab.finger_down(css("#water"), 470.0, 250.0)
  tab.finger_move(css("#water"), 720.0, 250.0)
  tab.finger_up()
  expect handles(tab, 2) == [720, 100, 720, 400] and tab.is_focused(css("#curtain-2"))
}
