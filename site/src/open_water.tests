import test_tabs { BrowserTab, css, open_tab, wait }

import ./player { curtains_left, drag, handles, is_solved, open_school, solve, title }
import ./stage { Stage }

with test_tabs

fn school_number(tab: BrowserTab) -> Int {
  title(tab).replace("School no. ", "").to_int() else panic("this isn't open water")
}

test "open water gives the school that was asked for, and then another like it" {
  tab = open_tab("/")
  tab.click("Open water")
  tab.type("Curtains", "Two, for a paddle")
  tab.click("Mated pairs")
  tab.click("Find a school")
  first = school_number(tab)
  solve(tab, Stage.open_water(Wishes { curtains: 2, wants_mates: true }, first).puzzle())
  wait(3s)
  tab.click("Another school")
  expect school_number(tab) != first and not is_solved(tab)
  expect curtains_left(tab) == "2 of 2 curtains left"
  expect tab.texts(css(".condition strong")) == ["One kind per compartment", "Mates stay together"]
}

test "a reload keeps a school in open water, and its curtains" {
  tab = open_tab("/")
  tab.click("Open water")
  tab.click("Equal groups")
  tab.click("Find a school")
  tab.click("Add")
  before = (school_number(tab), handles(tab, 1), tab.texts(css(".tag text, .condition, .tally")))
  tab.reload()
  expect (school_number(tab), handles(tab, 1), tab.texts(css(".tag text, .condition, .tally")))
    == before
}

test "each school that was begun and left is offered again, until it's won" {
  tab = open_tab("/")
  var numbers = List<Int>()
  for tool in ["Add", "Hint", ""] {
    for button in ["Open water", "Find a school"] { tab.click(button) }
    if tool != "" { tab.click(tool) }
    numbers.push(school_number(tab))
  }

  tab.click("Round 2")
  tab.click("Add")
  tab.click("Round 3")
  tab.reload()
  tab.click("Open water")
  expect tab.texts(css(".unfinished button")) == ["No. {numbers[1]}", "No. {numbers[0]}"]
  tab.click("No. {numbers[0]}")
  expect school_number(tab) == numbers[0] and curtains_left(tab) == "2 of 3 curtains left"
  tab.click("Clear")
  solve(tab, Stage.open_water(Wishes {}, numbers[0]).puzzle())
  for button in ["Round 2", "Open water"] { tab.click(button) }
  expect tab.texts(css(".unfinished button")) == ["No. {numbers[1]}"]
}

test "canceling the form leaves the round as it was" {
  tab = open_tab("/")
  tab.click("Add")
  tab.click("Open water")
  tab.click("Equal groups")
  tab.click("Cancel")
  expect tab.is_visible("Off the jetty") and curtains_left(tab) == "0 of 1 curtain left"
}

test "a school that can be parted with fewer curtains is won with fewer" {
  tab = open_school(Wishes { curtains: 5 }, 115)
  drag(tab, 792, 125, 337, 521)
  drag(tab, 722, 457, 477, 98)
  drag(tab, 88, 568, 309, 255)
  drag(tab, 778, 322, 301, 176)
  wait(3s)
  expect tab.is_visible("And with 1 curtain to spare.")
}
