import test_tabs { css, open_tab, wait }

import ./helpers { corner_fish }
import ./player {
  choose_supply, curtain_count, curtains_left, described, fish_shown, handles, open_draft,
  open_four_corners, open_round, press_keys, provided, solve,
}
import ./rounds { Round }

with test_tabs

const name_field = "The school's name"

test "a draft starts as empty water, with five curtains and no hints" {
  tab = open_tab("/")
  for button in ["Hint", "Make a school"] { tab.click(button) }
  tab.press("h")
  expect tab.count(css(".fish, .hint, .tag, .round[aria-current=step]")) == 0
  expect curtains_left(tab) == "5 of 5 curtains left" and not tab.is_visible("Hint")
  expect tab.is_disabled("Start over") and tab.is_disabled("Undo")
  press_keys(tab, "n", times: 6)
  expect curtain_count(tab) == 5 and tab.is_disabled("Add")
}

test "the draft outlasts a reload and other schools, and costs them nothing" {
  tab = open_round(2)
  for button in ["Add", "Hint", "Make a school", "Equal head counts"] { tab.click(button) }
  tab.type(name_field, "Nine hens")
  tab.press_in("Add", "enter")
  tab.press("left")
  tab.reload()
  expect tab.value(name_field) == "Nine hens" and handles(tab, 1) == [492, 180, 492, 480]
  tab.click("Round 2")
  tab.reload()
  expect handles(tab, 1) == [500, 180, 500, 480] and tab.count(css(".hint")) == 1
  tab.click("Make a school")
  expect tab.value(name_field) == "Nine hens" and handles(tab, 1) == [492, 180, 492, 480]
  expect tab.texts(css(".condition small")) == ["None is mixed", "No fish yet"]
}

test "a round that was just won doesn't lock the draft" {
  tab = open_tab("/")
  solve(tab, Round.jetty.puzzle())
  for button in ["Make a school", "Add"] { tab.click(button) }
  wait(4s)
  expect curtain_count(tab) == 1 and tab.count(css(".result")) == 0
}

test "Undo and Redo cover all but the name" {
  tab = open_draft()
  for button in ["Add", "Equal head counts", "Start over"] { tab.click(button) }
  tab.type(name_field, "Reef")
  expect curtain_count(tab) == 0 and tab.count(css(".condition")) == 1
  for (button, curtains, conditions) in [
    ("Undo", 1, 2), ("Undo", 1, 1), ("Undo", 0, 1), ("Redo", 1, 1), ("Redo", 1, 2), ("Redo", 0, 1),
  ] {
    tab.click(button)
    expect curtain_count(tab) == curtains and tab.count(css(".condition")) == conditions
    expect tab.value(name_field) == "Reef"
  }
}

test "Undo, Redo, a reload and Start over cover the curtains provided" {
  tab = open_four_corners()
  for choice in ["3", "5"] { choose_supply(tab, choice) }
  for (button, shown) in [("Undo", "3"), ("Undo", "As laid"), ("Redo", "3")] {
    tab.click(button)
    expect provided(tab) == shown
  }

  tab.reload()
  expect provided(tab) == "3"
  tab.click("Start over")
  expect provided(tab) == "As laid" and tab.count(css("#water .fish, .curtain")) == 0
  tab.click("Undo")
  expect provided(tab) == "3" and fish_shown(tab) == described(corner_fish)
  expect curtain_count(tab) == 2
  choose_supply(tab, "As laid")
  tab.reload()
  expect provided(tab) == "As laid"
}

test "the number provided doesn't limit the maker, and only a draft has the setting" {
  tab = open_draft()
  choose_supply(tab, "1")
  expect not tab.is_disabled("Start over")
  for _ in 0..5 { tab.click("Add") }
  expect curtain_count(tab) == 5 and provided(tab) == "1" and tab.is_visible("Curtains provided")
  tab.click("Round 2")
  expect not tab.is_visible("Curtains provided")
}

test "the keys choose the number provided, and leave the selected curtain where it is" {
  tab = open_four_corners()

  // This moves the test to Chromium, which works a select by the keys.
  expect not tab.overflows_horizontally(css(".slate"))
  tab.press_in(name_field, "tab")
  press_keys(tab, "down down down up")
  expect provided(tab) == "2"
  tab.press("5")
  wait(2s)
  expect provided(tab) == "5" and handles(tab, 1) == [500, 100, 500, 560]
  tab.press("ctrl+z")
  expect provided(tab) == "2" and tab.is_focused("Curtains provided")
}

test "choosing a number lets go of a curtain that the keys hold, as a step of its own" {
  tab = open_four_corners()
  tab.press("left")
  choose_supply(tab, "4")
  tab.click("Undo")
  expect provided(tab) == "As laid" and handles(tab, 1) == [492, 100, 492, 560]
}

test "a name stops at 30 characters, however wide they are" {
  char = each("n", "ë", "🐟")
  tab = open_draft()
  tab.type(name_field, char.repeat(32))
  expect tab.value(name_field) == char.repeat(30) and curtain_count(tab) == 0
}

test "of two tabs on the draft, the last to change it keeps it" {
  (one, other) = (open_draft(), open_tab("/"))
  for _ in 0..2 { one.click("Add") }
  other.click("Add")
  for button in ["Round 2", "Make a school"] { one.click(button) }
  expect curtain_count(one) == 1 and one.is_disabled("Undo")
  one.click("Equal head counts")

  // Looking away and reloading aren't changes.
  other.click("Round 3")
  other.reload()
  one.click("Add")
  one.reload()
  expect curtain_count(one) == 2 and one.count(css(".condition")) == 2
}
