// Placing, moving and pairing a draft's fish with each tool, by mouse, finger and keys.
import test_tabs { BrowserTab, css, open_tab, wait }

import ./helpers { corner_curtains, corner_fish, fish_at, four_corners, free_draft, full_house }
import ./player {
  conditions, curtain_count, described, drag, fish_shown, handles, hold, is_solved,
  leave_the_window, make, open_draft, open_four_corners, open_on_phone, open_saved_draft, press_at,
  press_keys, says, tags, touch,
}
import ./viewport { desktop, resize, sideways_phone, smallest_phone, upright_phone }

with test_tabs

const parted: List<Text> = ["None is mixed", "Now 2, 2, 2, 2", "1 of 1 pairs"]

fn expect_four_corners(tab: BrowserTab) {
  expect fish_shown(tab).sorted() == described(corner_fish).sorted() and conditions(tab) == parted
  expect curtain_count(tab) == 2
  expect handles(tab, 1) == [500, 100, 500, 560] and handles(tab, 2) == [100, 330, 900, 330]
}

test "Four corners is made by the mouse, stays put, and outlasts a reload and Start over" {
  set_time_limit(2m)
  tab = open_draft()
  make(tab, "Four corners", four_corners())
  wait(5s)
  expect_four_corners(tab)
  expect not is_solved(tab) and tab.count(css(".result")) == 0
  tab.click("Undo")
  expect conditions(tab) == ["2 are still mixed", "Now 4, 4", "1 of 1 pairs"]
  expect tags(tab) == ["2 snapper, 2 bream", "2 snapper, 2 wrasse"]
  tab.click("Redo")
  tab.reload()
  expect_four_corners(tab)
  tab.click("Start over")
  expect tab.count(css(".fish, .curtain, .tie")) == 0 and conditions(tab) == ["None is mixed"]
  tab.click("Undo")
  expect_four_corners(tab)
  expect tab.value("The school's name") == "Four corners"
}

test "a new fish is refused one unit short of its room, and says why" {
  set_time_limit(2m)
  tab = open_four_corners()
  for (x, y, why) in [(259, 150, "near another"), (59, 400, "edge"), (523, 250, "curtain")] {
    press_at(tab, x, y)
    expect says(tab, why) and tab.is_disabled("Undo")
    expect_four_corners(tab)
  }

  for (x, y) in [(260, 150), (60, 400), (524, 250)] { press_at(tab, x, y) }
  expect fish_shown(tab)[8..] == ["snapper 260 150", "snapper 60 400", "snapper 524 250"]
}

test "in the smallest water, a finger takes a fish from 43 units off, and places one at 60" {
  tab = open_four_corners(window: smallest_phone, has_touch_screen: true)
  touch(tab, [(243, 150), (143, 150)])
  touch(tab, [(160, 150)])
  expect fish_shown(tab)[0] == "snapper 100 150" and fish_shown(tab)[8..] == ["snapper 160 150"]
}

test "with any tool, a fish that's let go on a curtain goes back, and elsewhere it stays" {
  set_time_limit(2m)
  tab = open_four_corners()
  tab.click(each("Bream", "Pair", "Curtain"))
  hold(tab, 300, 200, 490, 200)
  expect tab.count(css(".startle")) == 1
  tab.pointer_up()
  expect says(tab, "can't touch a curtain") and tab.is_disabled("Undo")
  expect_four_corners(tab)

  // The count follows a fish that's still held.
  hold(tab, 310, 200, 610, 250)
  expect conditions(tab) == ["1 is still mixed", "Now 1, 2, 2, 3", "1 of 1 pairs"]
  tab.pointer_up()
  tab.reload()
  expect fish_shown(tab)[1] == "snapper 600 250"
}

test "a drag that's cut short leaves the draft as it was" {
  set_time_limit(2m)
  tab = open_four_corners()
  for (x, y) in [(300, 200), (400, 100)] {
    hold(tab, x, y, 400, 250)
    tab.press("escape")
    tab.pointer_up()
    hold(tab, x, y, 400, 250)
    for button in ["Round 2", "Make a school"] { tab.press_in(button, "enter") }
    tab.pointer_up()
    tab.finger_down(css("#water"), F64(x), F64(y))
    tab.finger_move(css("#water"), 400.0, 250.0)
    tab.cancel_touch()
    expect_four_corners(tab)
  }
}

test "a second finger neither takes over a fish nor lays a curtain" {
  tab = open_four_corners()
  tab.click("Curtain")
  tab.finger_down(css("#water"), 300.0, 200.0)
  tab.finger_down(css("#water"), 600.0, 50.0, finger: 2)
  tab.finger_move(css("#water"), 600.0, 280.0, finger: 2)
  tab.finger_up(finger: 2)
  tab.finger_move(css("#water"), 400.0, 250.0)
  tab.finger_up()
  expect fish_shown(tab)[1] == "snapper 400 250" and curtain_count(tab) == 2
}

test "head counts and hearts follow the draft as fish are added, paired and removed" {
  set_time_limit(2m)
  tab = open_four_corners()
  press_at(tab, 260, 150)
  expect conditions(tab)[1] == "Now 2, 2, 2, 3"
  for button in ["Equal head counts", "Undo", "Undo", "Pair"] { tab.click(button) }
  expect_four_corners(tab)

  for (x, y) in [(300, 200), (300, 450)] { press_at(tab, x, y) }
  expect says(tab, "of one kind") and conditions(tab) == parted
  for (x, y) in [(300, 200), (700, 500)] { press_at(tab, x, y) }
  expect conditions(tab)[2] == "1 of 2 pairs" and tab.count(css(".tie.cut")) == 1
  for (x, y) in [(200, 150), (700, 500)] { press_at(tab, x, y) }
  expect says(tab, "only one mate") and conditions(tab)[2] == "1 of 2 pairs"

  tab.click("Remove")
  expect conditions(tab)[2] == "1 of 1 pairs" and not fish_shown(tab).has("snapper 700 500")
  for (x, y) in [(800, 200), (700, 150)] { press_at(tab, x, y) }
  expect tab.count(css(".tie")) == 0
}

test "Remove takes the fish or the curtain that was touched last" {
  tab = open_four_corners()
  tab.click("Curtain")
  press_at(tab, 500, 250)
  press_at(tab, 200, 500)
  tab.click("Remove")
  expect fish_shown(tab).size == 7 and curtain_count(tab) == 2
  press_at(tab, 500, 250)
  tab.click("Remove")
  expect fish_shown(tab).size == 7 and handles(tab, 1) == [100, 330, 900, 330]
}

test "a curtain that's let go on a draft's fish slips off it" {
  tab = open_four_corners()
  tab.click("Curtain")
  drag(tab, 500, 250, 310, 250)
  expect handles(tab, 1)[0] != 500 and tab.count(css(".startle")) == 0
  expect fish_shown(tab) == described(corner_fish)
}

test "forty fish can be placed and paired, but not a 41st" {
  set_time_limit(3m)
  tab = open_draft()
  make(tab, "Full", full_house())
  tab.click("Snapper")
  press_at(tab, 100, 190)
  expect says(tab, "40 fish at most") and tab.count(css("#water .fish")) == 40
  expect conditions(tab) == ["None is mixed", "Now 4, 4, 4, 4, 4, 4, 4, 4, 4, 4", "20 of 20 pairs"]
}

test "a school can be made with the keys alone" {
  tab = open_tab("/")
  tab.press_in("Make a school", "enter")
  tab.press_in("Snapper", "enter")
  press_keys(tab, "{"left ".repeat(10)} s b {"right ".repeat(20)} w delete")
  expect fish_shown(tab) == ["snapper 400 330", "snapper 400 270", "bream 600 210"]
  tab.press_in(css("#fish-1"), "p")
  press_keys(tab, "tab enter n")
  expect tab.is_focused(css("#curtain-1"))
  tab.press_in("Equal head counts", "space")
  expect conditions(tab) == ["None is mixed", "Now 1, 2", "1 of 1 pairs"]

  // The keys go to whichever has the focus.
  tab.press_in(css("#curtain-1"), "left")
  press_keys(tab, "shift+tab down q")
  wait(2s)
  expect handles(tab, 1) == [492, 180, 492, 480] and fish_shown(tab)[2] == "bream 600 220"
  press_keys(tab, "shift+tab p shift+tab p w")
  expect tab.count(css(".tie")) == 0 and tab.is_focused(css("#fish-4"))
}

test "the keys take a fish across a curtain at any pace, and never leave it on one" {
  pause = each(100ms, 2s)
  tab = open_four_corners()
  tab.focus(css("#fish-2"))
  for presses in 1..=23 {
    tab.press("right")
    expect fish_shown(tab)[1] == "snapper {300 + 10 * presses} 200"
    wait(pause)
    if pause == 2s and presses == 20 {
      expect fish_shown(tab)[1] == "snapper 470 200" and says(tab, "can't touch a curtain")
    }
  }

  tab.reload()
  expect fish_shown(tab)[1] == "snapper 530 200" and handles(tab, 1) == [500, 100, 500, 560]
}

test "the keys stop a fish at the edge, and Undo or Escape takes back just their move" {
  tab = open_four_corners()
  press_keys(tab, "b")
  tab.focus(css("#fish-1"))
  for (keys, back) in [
    ("up ".repeat(12), "ctrl+z"),
    ("down", "escape"),
    ("right ".repeat(10), "ctrl+z"),
  ] {
    press_keys(tab, keys)
    if keys.starts_with("up") {
      expect fish_shown(tab)[0] == "snapper 200 60" and says(tab, "edge")
    }

    tab.press(back)
    wait(2s)
    expect fish_shown(tab)[0] == "snapper 200 150" and fish_shown(tab).size == 9
  }
}

test "the draft's keys do nothing in a round" {
  tab = open_four_corners()
  press_keys(tab, "s")
  tab.click("Round 2")
  press_keys(tab, "s w b p left delete")
  expect tab.count(css("#water .fish")) == 15 and tab.count(css(".halo")) == 0
  expect tab.count(css(".fish[tabindex='-1']")) == 15
  tab.click("Make a school")
  expect fish_shown(tab).size == 9
}

test "on a phone, the Curtain tool drags a fish that's beside a curtain, and still takes the curtain" {
  set_time_limit(2m)
  window = each(upright_phone, sideways_phone)
  tab = open_on_phone("/", window)
  tab.tap("Make a school")
  for place in [(545, 100), (530, 330)] { touch(tab, [place]) }
  tab.tap("Curtain")
  touch(tab, [(500, 100), (500, 560)])
  touch(tab, [(545, 100), (745, 100)])
  touch(tab, [(530, 330), (730, 330)])
  expect fish_shown(tab) == ["snapper 745 100", "snapper 730 330"]
  expect handles(tab, 1) == [500, 100, 500, 560]

  for _ in 0..2 { tab.tap("Undo") }
  touch(tab, [(500, 330), (400, 330)])
  expect fish_shown(tab) == ["snapper 545 100", "snapper 530 330"]
  expect handles(tab, 1) == [400, 100, 400, 560]
}

test "with any tool, a press anywhere in a fish's circle takes it, however near a curtain is" {
  set_time_limit(3m)

  // The first fish is as near as can be to a float, and the second to where the curtains cross.
  hemmed_in = [fish_at(:bream, 524, 100), fish_at(:wrasse, 476, 354)]
  window = each(desktop, smallest_phone, sideways_phone)
  is_phone = window != desktop
  tab = open_saved_draft("Reef", free_draft(hemmed_in, corner_curtains), has_touch_screen: is_phone)
  resize(tab, window)
  for tool in ["Snapper", "Pair", "Curtain"] {
    tab.click(tool)
    for i, fish in hemmed_in {
      for (right, down) in [(0, 0), (22, 0), (-22, 0), (0, 22), (15, -15)] {
        (x, y) = (fish.at.x + right, fish.at.y + down)
        if is_phone { touch(tab, [(x, y), (x + 200, y)]) } else { drag(tab, x, y, x + 200, y) }
        var expected = described(hemmed_in)
        expected[i] = "{fish.kind.name} {fish.at.x + 200} {fish.at.y}"
        expect fish_shown(tab) == expected

        // So nothing else has changed.
        tab.press("ctrl+z")
        expect tab.is_disabled("Undo")
      }
    }
  }
}

test "a command straight after the keys keeps their move of a fish, as a step of its own" {
  tab = open_four_corners(window: desktop)
  tab.focus(css("#fish-1"))
  press_keys(tab, "right right n")
  expect fish_shown(tab)[0] == "snapper 220 150" and handles(tab, 3) == [460, 180, 460, 480]
  tab.click("Undo")
  expect fish_shown(tab)[0] == "snapper 220 150" and curtain_count(tab) == 2
  tab.click("Undo")
  expect_four_corners(tab)
  expect tab.is_disabled("Undo")
}

test "leaving the window puts back a fish that's being dragged, but keeps a move by the keys" {
  tab = open_four_corners(window: desktop)
  hold(tab, 200, 150, 100, 100)
  expect fish_shown(tab)[0] == "snapper 100 100"
  leave_the_window(tab)
  tab.pointer_up()
  expect fish_shown(tab)[0] == "snapper 200 150" and tab.is_disabled("Undo")

  tab.focus(css("#fish-1"))
  press_keys(tab, "left left")
  leave_the_window(tab)
  expect fish_shown(tab)[0] == "snapper 180 150"
  tab.press("escape")
  expect fish_shown(tab)[0] == "snapper 180 150"
}

test "a finger that misses a fish by 50 units does something different with each tool" {
  tab = open_four_corners(window: smallest_phone, has_touch_screen: true)
  tool = each("Snapper", "Pair", "Curtain")
  tab.tap(tool)
  touch(tab, [(150, 150), (150, 250)])

  var expected = described(corner_fish)
  match tool {
    "Snapper" => expected.push("snapper 150 250")
    "Pair" => expected[0] = "snapper 200 250"
    else => expect handles(tab, 3) == [150, 150, 150, 270]
  }

  expect fish_shown(tab) == expected
  expect curtain_count(tab) == if tool == "Curtain" { 3 } else { 2 }
}

test "H lets go of a curtain that the keys hold, but not of a fish" {
  tab = open_four_corners()
  tab.focus(css("#fish-1"))
  press_keys(tab, "left h escape")
  expect fish_shown(tab)[0] == "snapper 200 150"
  tab.focus(css("#curtain-1"))
  press_keys(tab, "left h escape")
  expect handles(tab, 1) == [492, 100, 492, 560]
}
