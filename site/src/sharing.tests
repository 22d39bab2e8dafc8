import test_tabs { BrowserTab, css, open_tab, role, wait }

import ./draft { Draft }
import ./helpers {
  at, corner_curtains, corner_fish, equal_draft, four_corners, full_house, made, providing,
}
import ./link { Forgery, forged_link }
import ./player {
  address_of, choose_supply, conditions, curtain_count, curtains_left, described, drag, fish_shown,
  handles, is_solved, numbers_in, open_four_corners, open_round, open_saved_draft, open_school,
  press_at, says, share, solve, title, win_four_corners,
}
import ./rounds { Round }
import ./stage { Wishes }

with test_tabs

fn win_and_see_the_result(tab: BrowserTab) {
  win_four_corners(tab)
  wait(3s)
  expect tab.is_visible("All 8 counted!")
}

fn what_is_lacking(tab: BrowserTab) -> List<Text> {
  tab.click(role(:button, "Share"))
  found = tab.texts(css("dialog li"))
  expect tab.count(css("dialog input")) == 0 and tab.copied() is none
  tab.click("Close")
  found
}

test "Share says what a draft lacks, and gives no link" {
  var uneven = four_corners()
  uneven.place_fish(:snapper, at(260, 150))
  uneven.pair(1, 2)
  cases: List<(Draft, List<Text>)> = [
    (Draft(), ["A school needs two kinds of fish or more."]),
    (equal_draft(corner_fish[..4], corner_curtains), ["A school needs two kinds of fish or more."]),
    (equal_draft(corner_fish, corner_curtains[..1]), ["2 compartments are still mixed."]),
    (uneven, ["1 pair of mates is divided.", "The head counts aren't equal."]),
  ]
  (draft, expected) = cases[each(0..4)]
  expect what_is_lacking(open_saved_draft("Reef", draft)) == expected
}

test "Share refuses uneven groups until equal head counts are switched off" {
  var draft = four_corners()
  draft.place_fish(:snapper, at(260, 150))
  tab = open_saved_draft("  ", draft)
  expect what_is_lacking(tab) == ["The head counts aren't equal."]
  tab.click("Equal head counts")
  friend = open_tab(share(tab), browser: "friend")
  expect title(friend) == "A school" and conditions(friend) == ["1 is still mixed", "1 of 1 pairs"]
}

test "Share shows the whole link and copies it, with a move that the keys were still holding" {
  tab = open_four_corners()
  tab.press("left")
  tab.press_in(role(:button, "Share"), "enter")
  link = tab.value("Link")
  expect link.starts_with("http") and tab.copied() == link and tab.is_focused("Link")
  expect tab.is_visible("The link has been copied.")
  sent = stage_in(link.cut('#').1 else "") else panic("it can't be read")
  expect sent.puzzle().solution[0].from == at(492, 100)
}

test "a fresh browser gets Four corners, and any arrangement that parts it wins a pearl" {
  tab = open_tab(share(open_four_corners()), browser: "friend")
  expect title(tab) == "Four corners" and fish_shown(tab) == described(corner_fish)
  expect tab.count(css(".tie")) == 1 and tab.count(css(".condition")) == 3
  expect tab.count(css(".curtain, .hint")) == 0
  expect curtains_left(tab) == "2 of 2 curtains left"
  win_and_see_the_result(tab)
  expect tab.is_visible("A pearl, for needing no hints")
    and share(tab) == address_of("Four corners")
  tab.click("On to the rounds")
  expect title(tab) == "Off the jetty"
}

test "a made school's hint is one of its maker's curtains, and costs the pearl" {
  tab = open_tab(address_of("Four corners"))
  tab.click("Hint")
  expect numbers_in(tab, ".hint", "d") == [500.0, -1200.0, 500.0, 1400.0]
  win_and_see_the_result(tab)
  expect not tab.is_visible("A pearl, for needing no hints")
}

test "a third curtain makes a new link, and leaves the old one as it was" {
  set_time_limit(2m)
  sender = open_four_corners()
  first = share(sender)
  sender.click("Curtain")
  drag(sender, 950, 100, 950, 560)
  tab = open_tab(share(sender), browser: "friend")
  expect curtains_left(tab) == "3 of 3 curtains left"
  win_and_see_the_result(tab)
  expect tab.is_visible("And with 1 curtain to spare.")
  tab.visit(first)
  expect curtains_left(tab) == "2 of 2 curtains left"
}

fn share_four_corners(choice: Str) -> Text {
  sender = open_four_corners()
  choose_supply(sender, choice)
  share(sender)
}

fn show_every_hint(tab: BrowserTab) -> Int {
  while not tab.is_disabled("Hint") { tab.click("Hint") }
  tab.count(css(".hint"))
}

test "a school provides the number that was chosen, also when it's shared on" {
  set_time_limit(2m)
  tab = open_tab(share_four_corners("4"), browser: "friend")
  expect curtains_left(tab) == "4 of 4 curtains left"
  win_and_see_the_result(tab)
  expect tab.is_visible("A pearl, for needing no hints")
  expect tab.is_visible("And with 2 curtains to spare.")
  expect curtains_left(open_tab(share(tab), browser: "third")) == "4 of 4 curtains left"
}

test "all the curtains provided can be laid and kept, but only the maker's are hints" {
  set_time_limit(2m)
  tab = open_tab(share_four_corners("4"), browser: "friend")
  expect show_every_hint(tab) == 2
  expect numbers_in(tab, ".hint:nth-of-type(1)", "d") == [500.0, -1200.0, 500.0, 1400.0]
  expect numbers_in(tab, ".hint:nth-of-type(2)", "d") == [-1200.0, 330.0, 1400.0, 330.0]
  for x in [60, 950, 400, 600] { drag(tab, x, 100, x, 560) }
  expect curtains_left(tab) == "0 of 4 curtains left" and tab.is_disabled("Add")
  expect conditions(tab)[0] == "2 are still mixed"

  tab.reload()
  expect [1, 2, 3, 4].map(number => handles(tab, number)[0]) == [60, 950, 400, 600]
  press_at(tab, 600, 250)
  tab.click("Remove")
  drag(tab, 150, 330, 850, 330)
  wait(3s)
  expect tab.is_visible("All 8 counted!") and not tab.has_text(css(".result"), "to spare")
  expect not tab.is_visible("A pearl, for needing no hints")
}

test "a third curtain is a third hint, unless the school provides only two" {
  set_time_limit(2m)
  sender = open_saved_draft("Four corners", providing(4, four_corners()))
  first = share(sender)
  sender.click("Curtain")
  drag(sender, 950, 100, 950, 560)
  for (choice, provided, hints) in [("As laid", 3, 3), ("5", 5, 3), ("2", 2, 2)] {
    choose_supply(sender, choice)
    tab = open_tab(share(sender), browser: "friend")
    expect curtains_left(tab) == "{provided} of {provided} curtains left"
      and show_every_hint(tab) == hints
    tab.close()
  }

  expect curtains_left(open_tab(first, browser: "friend")) == "4 of 4 curtains left"
}

test "Share says when too few curtains are provided, or laid" {
  tab = open_four_corners()
  choose_supply(tab, "1")
  expect what_is_lacking(tab)
    == ["It takes 2 of your curtains to part this school, but it provides only 1."]
  choose_supply(tab, "4")
  tab.press_in(css("#curtain-2"), "delete")
  expect what_is_lacking(tab) == ["2 compartments are still mixed."]
}

test "a link keeps the receiver's own progress, and a reload doesn't bring it back" {
  set_time_limit(2m)
  tab = open_round(10)
  drag(tab, 100, 330, 800, 330)
  laid = handles(tab, 1)
  tab.visit(address_of("Four corners"))
  expect tab.address() == "/" and curtain_count(tab) == 0
  drag(tab, 400, 100, 600, 560)
  tab.click("Hint")
  tab.reload()
  expect title(tab) == "Four corners"
  tab.click("Round 10")
  tab.reload()
  expect title(tab) == "The arch" and handles(tab, 1) == laid
  again = open_tab(address_of("Four corners"))
  expect handles(again, 1) == [400, 100, 600, 560] and again.count(css(".hint")) == 1
}

test "a link to a round or to open water gives that school, and none of the sender's progress" {
  wishes = Wishes { curtains: 5, wants_mates: true }
  (sender, name) = if each(true, false) {
    (open_round(10), "The arch")
  } else {
    (open_school(wishes, 335), "School no. 335")
  }

  unplayed = conditions(sender)
  for button in ["Add", "Hint"] { sender.click(button) }
  tab = open_tab(share(sender), browser: "friend")
  expect title(tab) == name and fish_shown(tab) == fish_shown(sender)
  expect tab.count(css(".curtain, .hint")) == 0 and conditions(tab) == unplayed
}

test "a round that was just won shares itself, and not the next" {
  sender = open_tab("/")
  solve(sender, Round.jetty.puzzle())
  tab = open_tab(share(sender), browser: "friend")
  expect title(tab) == "Off the jetty" and tab.count(css(".solved, .curtain")) == 0
}

fn all_that_is_saved(tab: BrowserTab) -> List<(Text, Text?)> {
  tab.stored_keys(:local).map(key => (key, tab.stored(:local, key)))
}

test "a bad link gets a notice, and leaves the player and all that's saved as they were" {
  good = address_of("Four corners")
  bad_links: List<Text> = [
    good[..good.size - 1],
    good[..1 + good.size / 2],
    "/#sch",
    "/#school=%E0%A4%A",
    "/#{forged_link(Forgery.a_stray_bream)}",
    "/#{forged_link(Forgery.a_curtain_on_a_fish)}",
  ]
  (bad, is_in_new_tab) = (bad_links[each(0..6)], each(true, false))
  var tab = open_tab(good)
  for button in ["Add", "Round 10", "Add"] { tab.click(button) }
  before = (handles(tab, 1), all_that_is_saved(tab))
  if is_in_new_tab { tab = open_tab(bad) } else { tab.visit(bad) }
  expect says(tab, "link can't be opened") and title(tab) == "The arch" and tab.address() == "/"
  expect (handles(tab, 1), all_that_is_saved(tab)) == before
}

test "opening a link, good or bad, costs the draft nothing" {
  tab = open_saved_draft("Mine", full_house())
  tab.visit("/#school=")
  expect says(tab, "link can't be opened") and tab.value("The school's name") == "Mine"
  tab.click(role(:button, "Share"))
  tab.visit(address_of("Four corners"))
  expect title(tab) == "Four corners" and not tab.is_visible(role(:dialog))
  tab.click("Make a school")
  expect tab.value("The school's name") == "Mine" and tab.count(css("#water .fish")) == 40
}

test "forty fish and an odd name fit in a link, and arrive as they were sent" {
  set_time_limit(2m)
  name = "<b>Zoë's</b> 50% & #1 reef? 🐟"
  sender = open_saved_draft("", full_house())
  sender.type("The school's name", name)
  link = share(sender)
  expect link.size < 1000
  tab = open_tab(link, browser: "friend")
  expect title(tab) == name and fish_shown(tab) == described(full_house().school)
  solve(tab, made(name, full_house()).puzzle())
  expect is_solved(tab)
}
