// A run of one key works the same at any pace, and ends when the player does something else.
import random
import test_tabs { BrowserTab, css, wait }

import ./player { drag, handles, is_solved, leave_the_window, open_round, press_keys }

with test_tabs

test "a run of one key holds a curtain in the same places at any pace, until the round is won" {
  set_time_limit(3m)
  keys = ["left", "right", "up", "down", "q", "e"]
  (round, choice) = (each(1, 8, 12), each(0..6))
  var rng = random.new(6 * round + choice)
  lead_in = List.filled_by(rng.below(12), _ => keys[rng.below(6)])
  tab = open_round(round)

  // This many presses slide a curtain to the water's edge, and some go on against it.
  var places = List<List<Int>>()
  add_afresh(tab, lead_in)
  for _ in 0..70 {
    tab.press(keys[choice])
    places.push(handles(tab, 1))
  }

  tab.press("escape")
  add_afresh(tab, lead_in)
  for place in places {
    tab.press(keys[choice])
    expect handles(tab, 1) == place
    pause = [100ms, 1150ms, 1250ms, 2s, 1h][rng.below(5)]
    wait(pause)
    if pause > 1200ms { expect tab.count(css(".startle")) == 0 }
    if is_solved(tab) { return }
  }
}

// Replaces the curtain with a new one, and presses these keys on it.
fn add_afresh(tab: BrowserTab, lead_in: [Str]) {
  press_keys(tab, "delete n")
  for key in lead_in { tab.press(key) }
}

// The keys last held curtain 1 down x = 532, and it has since slipped back off a fish.
fn paused_run() -> BrowserTab {
  tab = open_round(2)
  press_keys(tab, "n", times: 2)
  for _ in 0..4 { tab.press_in(css("#curtain-1"), "right") }
  wait(2s)
  expect handles(tab, 1) == [523, 180, 529, 480]
  tab
}

fn expect_a_fresh_start(tab: BrowserTab) {
  rest = handles(tab, 1)
  tab.press_in(css("#curtain-1"), "right")
  expect handles(tab, 1) == [rest[0] + 8, rest[1], rest[2] + 8, rest[3]]
}

test "any other command ends a run, even one that has nothing to do" {
  tab = paused_run()
  keys = each("escape", "h", "n", "ctrl+shift+z", "ctrl+z", "delete ctrl+z", "up", "q")
  press_keys(tab, keys)
  wait(2s)
  expect_a_fresh_start(tab)
}

test "a button, or a change of round, ends a run" {
  tab = paused_run()
  for button in each(["Clear", "Undo"], ["Undo", "Redo"], ["Round 3", "Round 2"]) {
    tab.click(button)
  }

  expect_a_fresh_start(tab)
}

test "a press on the water ends a run, whether or not it's on the curtain" {
  (tab, x) = (paused_run(), each(526, 900))
  drag(tab, x, 330, x, 330)
  expect_a_fresh_start(tab)
}

test "picking another curtain, or reloading, ends a run" {
  tab = paused_run()
  if each(false, true) { tab.reload() } else { tab.focus(css("#curtain-2")) }
  expect_a_fresh_start(tab)
}

test "a run outlasts leaving the window, reading the help and picking the same curtain" {
  tab = paused_run()
  tab.press("right")
  leave_the_window(tab)
  for button in ["How to play", "Close"] { tab.click(button) }
  tab.press_in(css("#curtain-1"), "right")
  expect handles(tab, 1) == [548, 180, 548, 480]
}

test "each pause that changes the curtain is one step for Undo" {
  tab = open_round(each(1, 8))
  tab.press("n")
  var rests: List<List<Int>> = [handles(tab, 1)]
  for _ in 0..20 {
    tab.press("right")
    wait(2s)
    if rests.last() != handles(tab, 1) { rests.push(handles(tab, 1)) }
  }

  for rest in reverse rests {
    expect handles(tab, 1) == rest
    tab.press("ctrl+z")
  }

  expect tab.is_disabled("Undo")
}

test "a pause that wins the round wins it, and the run goes no further" {
  tab = open_round(1)
  add_afresh(tab, List.filled(30, "q") + ["left", "left", "down", "down", "down"])
  wait(2s)
  tab.press("down")
  expect is_solved(tab) and handles(tab, 1) == [378, 248, 590, 460]
}
