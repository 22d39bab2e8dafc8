import random
import test_tabs { BrowserTab, css, open_tab, role, wait }

import ./player {
  curtain_count, drag, handles, hold, is_solved, leave_the_window, open_round, press_keys, tags,
}

with test_tabs

fn press_slowly(tab: BrowserTab, key: Str, times: Int) {
  for _ in 0..times {
    tab.press(key)
    wait(2s)
    expect tab.count(css(".startle")) == 0
  }
}

test "a round can be won with the keyboard alone" {
  tab = open_tab("/")
  tab.press("n")
  expect handles(tab, 1) == [500, 180, 500, 480]
  press_keys(tab, "q", times: 30)
  press_keys(tab, "left", times: 2)
  press_keys(tab, "down", times: 3)
  expect handles(tab, 1) == [378, 248, 590, 460]
  wait(5s)
  expect is_solved(tab) and tab.is_focused("Next round")
}

test "keys can't leave a curtain on a fish" {
  tab = open_tab("/")
  tab.click("Add")
  press_keys(tab, "right", times: 5)
  expect tab.count(css(".startle")) == 1
  wait(2s)
  expect curtain_count(tab) == 1 and tab.count(css(".startle")) == 0
}

test "the keys let go 1.2 seconds after the last press" {
  tab = open_tab("/")
  tab.press("n")
  press_keys(tab, "right", times: 4)
  wait(1s)
  tab.press("right")
  wait(1150ms)
  expect tab.count(css(".startle")) == 1
  wait(100ms)
  expect tab.count(css(".startle")) == 0
}

test "keys move the curtain that has the focus, and stop at the water's edge" {
  tab = open_round(2)
  press_keys(tab, "n", times: 3)
  second = handles(tab, 2)
  expect curtain_count(tab) == 2 and second != handles(tab, 1)
  tab.focus(css("#curtain-1"))
  press_keys(tab, "left", times: 70)
  wait(2s)
  expect handles(tab, 1) == [20, 180, 20, 480] and handles(tab, 2) == second
}

test "Undo takes back a run of keys that hasn't settled yet, and no more" {
  tab = open_round(2)
  tab.press("n")
  press_keys(tab, "left", times: 3)
  tab.press("ctrl+z")
  wait(2s)
  expect handles(tab, 1) == [500, 180, 500, 480]
}

test "Undo takes back no more than the keys, even if they only bumped a fish" {
  tab = open_round(2)
  tab.press("n")
  press_keys(tab, "right", times: 4)
  wait(2s)
  expect handles(tab, 1) == [523, 180, 529, 480]
  press_keys(tab, "right ctrl+z")
  expect handles(tab, 1) == [523, 180, 529, 480]
}

test "wherever a curtain has come to rest, any run of keys and then Undo leaves it there" {
  set_time_limit(2m)
  moves = ["left", "right", "up", "down", "q", "e"]
  tab = open_round(each(2, 9))
  tab.press("n")
  var rng = random.new(1)
  for _ in 0..10 {
    press_keys(tab, moves[rng.below(moves.size)], times: rng.between(3, 8))
    wait(2s)
    rest = handles(tab, 1)
    for key in moves {
      press_keys(tab, key, times: rng.between(1, 2))
      tab.press("ctrl+z")
      expect curtain_count(tab) == 1 and handles(tab, 1) == rest
    }
  }
}

test "a key in the middle of a drag ends the drag" {
  (key, curtains_after) = each(("escape", 1), ("ctrl+z", 0), ("delete", 0))
  tab = open_round(2)
  drag(tab, 470, 100, 470, 500)
  hold(tab, 470, 300, 720, 300)
  tab.press(key)
  tab.pointer_up()
  expect curtain_count(tab) == curtains_after
  if curtains_after == 1 { expect handles(tab, 1) == [470, 100, 470, 500] }
}

test "the help keeps the keys from the game while it's open" {
  tab = open_tab("/")
  tab.click("How to play")
  tab.press("n")
  expect tab.is_visible(role(:dialog)) and curtain_count(tab) == 0
  tab.click("Close")
  expect not tab.is_visible(role(:dialog))
}

test "a drag that follows a key isn't cut short when the key's move would have settled" {
  tab = open_round(2)
  tab.press("n")
  tab.press("left")
  hold(tab, 492, 300, 547, 300)
  wait(2s)
  expect handles(tab, 1) == [547, 180, 547, 480]
}

test "tabbing to another curtain in the middle of a move keeps that move" {
  tab = open_round(2)
  drag(tab, 470, 100, 470, 500)
  drag(tab, 720, 100, 720, 500)
  tab.focus(css("#curtain-1"))
  press_keys(tab, "left tab right")
  wait(2s)
  expect handles(tab, 1) == [462, 100, 462, 500] and handles(tab, 2) == [728, 100, 728, 500]
}

test "a move by the keys outlasts leaving the window, or a reload" {
  tab = open_round(2)
  tab.press("n")
  press_keys(tab, "left", times: 3)
  if each(false, true) { tab.reload() } else { leave_the_window(tab) }
  expect handles(tab, 1) == [476, 180, 476, 480]
}

test "a win by the keys counts, even if the player doesn't wait for it" {
  tab = open_tab("/")
  for (key, times) in [("n", 1), ("q", 30), ("left", 2), ("down", 3)] {
    press_keys(tab, key, times: times)
  }

  tab.click(each("Round 2", "Hint"))
  wait(2s)
  expect tab.name_of(css(".round:first-child")) == "Round 1, solved with a pearl"
}

test "the focus goes from a curtain to the one that's added, which the keys now move" {
  tab = open_round(2)
  tab.press("n")
  tab.press_in(css("#curtain-1"), "n")
  expect tab.is_focused(css("#curtain-2"))
  press_keys(tab, "shift+tab left")
  expect handles(tab, 1) == [492, 180, 492, 480]
}

test "the Add button keeps the focus" {
  tab = open_round(4)
  tab.press_in("Add", "enter")
  tab.press("enter")
  expect curtain_count(tab) == 2 and tab.is_focused("Add")
}

test "slow presses slide a curtain past the fish" {
  tab = open_round(1)
  tab.press("n")
  press_slowly(tab, "right", 14)
  expect handles(tab, 1) == [612, 180, 612, 480]
  expect tags(tab).sorted() == ["6 wrasse", "9 snapper, 3 wrasse"]
}

test "slow presses turn a curtain past the fish" {
  tab = open_round(2)
  tab.press("n")
  press_slowly(tab, "e", 21)
  expect handles(tab, 1) == [592, 211, 428, 462]
  expect tags(tab).sorted() == ["3 snapper, 2 wrasse, 4 bream", "4 snapper, 1 wrasse, 1 bream"]
}

test "after a pause, a different key starts from where the curtain rests" {
  tab = open_round(1)
  tab.press("n")
  press_slowly(tab, "right", 4)
  expect handles(tab, 1) == [523, 180, 529, 480]
  press_slowly(tab, "left", 1)
  expect handles(tab, 1) == [515, 180, 521, 480]
}

test "Escape returns a curtain to where it last rested, and the next key starts from there" {
  tab = open_round(1)
  tab.press("n")
  press_slowly(tab, "right", 4)
  for (key, expected) in [
    ("right", [540, 180, 540, 480]),
    ("escape", [523, 180, 529, 480]),
    ("right", [531, 180, 537, 480]),
  ] {
    tab.press(key)
    expect handles(tab, 1) == expected
  }
}
