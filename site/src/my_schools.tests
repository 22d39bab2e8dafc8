import test_tabs { BrowserTab, css, open_tab, role, wait }

import ./helpers { corner_curtains, corner_fish, equal_draft, four_corners, made, upright }
import ./link { link_to }
import ./player {
  address_of, choose_supply, curtain_count, drag, handles, open_four_corners, open_round,
  open_saved_draft, press_keys, says, share, title, win_four_corners,
}

with test_tabs

fn listed(tab: BrowserTab, part: Str = "strong") -> List<Text> {
  tab.click(role(:button, "My schools"))
  found = tab.texts(css("dialog li {part}"))
  tab.press("escape")
  found
}

fn forget_row(tab: BrowserTab, row: Int, answer: Str = "Forget") {
  tab.click(role(:button, "My schools"))
  tab.click(css("dialog li:nth-child({row}) .ghost"))
  tab.click(css(".confirm button", text: answer))
  tab.press("escape")
}

test "each made school that's shared or opened is listed once, latest first" {
  tab = open_round(3)
  _ = share(tab)
  expect listed(tab) == []
  for name in ["One", "Two", "Three", "Two"] { tab.visit(address_of(name)) }
  expect listed(tab) == ["Two", "Three", "One"]

  for button in ["My schools", "Play One"] { tab.click(button) }
  expect title(tab) == "One" and listed(tab) == ["Two", "Three", "One"]
  _ = share(tab)
  tab.reload()
  expect listed(tab) == ["One", "Two", "Three"]
}

test "sharing the draft lists it, and changing the draft leaves that school as it was" {
  tab = open_saved_draft("Mine", four_corners())
  for _ in 0..2 { _ = share(tab) }
  tab.click("Start over")
  tab.type("The school's name", "Other")
  expect listed(tab, ".about > *") == ["Mine", "8 fish, 2 curtains"]
  for button in ["My schools", "Play Mine"] { tab.click(button) }
  expect tab.count(css("#water .fish")) == 8 and curtain_count(tab) == 0
}

test "the same school, made in another order, is listed once and keeps its progress" {
  tab = open_tab(address_of("Reef"))
  for button in ["Add", "Round 2"] { tab.click(button) }
  tab.visit(
    address_of("Reef", draft: equal_draft(corner_fish.reversed(), corner_curtains.reversed()))
  )
  expect listed(tab) == ["Reef"] and curtain_count(tab) == 1
}

test "the list keeps a win and its pearl, which are earned as in a round" {
  set_time_limit(2m)
  tab = open_tab(address_of("Reef"))
  tab.click("Hint")
  win_four_corners(tab)
  tab.reload()
  expect listed(tab, ".standing") == ["Solved"]
  win_four_corners(tab)
  expect listed(tab, ".standing") == ["Solved with a pearl"]

  tab.visit(address_of("Reef"))
  tab.click("Hint")
  win_four_corners(tab)
  tab.reload()
  expect listed(tab, ".standing") == ["Solved with a pearl"] and tab.count(css(".solved")) == 0
}

test "forgetting one of two schools of a name leaves the other's win and pearl" {
  set_time_limit(2m)
  tab = open_tab(address_of("Four corners"))
  win_four_corners(tab)
  tab.visit(
    address_of("Four corners", draft: equal_draft(corner_fish, corner_curtains + [upright(950)]))
  )
  win_four_corners(tab)
  expect listed(tab) == ["Four corners", "Four corners"]
  forget_row(tab, 1)
  tab.reload()
  expect listed(tab, ".about > *") == ["Four corners", "8 fish, 2 curtains", "Solved with a pearl"]
}

test "schools that provide different numbers are listed apart, each with its own progress" {
  set_time_limit(2m)
  sender = open_four_corners()
  var links = List<Text>()
  for choice in ["As laid", "2", "4"] {
    choose_supply(sender, choice)
    links.push(share(sender))
  }

  tab = open_tab("/", browser: "friend")
  for it in links { tab.visit(it) }
  expect listed(tab, "small") == ["8 fish, 4 curtains", "8 fish, 2 curtains"]
  tab.visit(links[0])
  drag(tab, 450, 100, 450, 560)
  tab.visit(links[2])
  expect curtain_count(tab) == 0
  win_four_corners(tab)
  expect listed(tab, "small") == ["8 fish, 4 curtains", "Solved with a pearl", "8 fish, 2 curtains"]
  tab.visit(links[1])
  expect handles(tab, 1) == [450, 100, 450, 560]

  forget_row(tab, 2)
  tab.reload()
  expect listed(tab, "small") == ["8 fish, 2 curtains"] and handles(tab, 1) == [450, 100, 450, 560]
}

test "a school is forgotten with its progress, wherever the player is, and nothing else is" {
  place = each("Play Gone", "Play Kept", "Round 2", "Make a school")
  tab = open_round(2)
  for button in ["Add", "Make a school", "Add"] { tab.click(button) }
  for name in ["Kept", "Gone"] {
    tab.visit(address_of(name))
    for button in ["Hint", "Add"] { tab.click(button) }
  }

  if place.starts_with("Play") { tab.click("My schools") }
  tab.click(place)
  forget_row(tab, 1, answer: "Cancel")
  expect listed(tab) == ["Gone", "Kept"]
  before = tab.texts(css(".slate hgroup"))
  forget_row(tab, 1)
  tab.reload()
  expect listed(tab) == ["Kept"] and not (tab.stored(:local, "bookmark") else "").contains("Gone")
  if place == "Play Gone" {
    expect title(tab) == "Off the jetty"
  } else {
    expect tab.texts(css(".slate hgroup")) == before
  }

  tab.visit(address_of("Gone"))
  expect tab.count(css(".curtain, .hint")) == 0
  for button in ["Round 2", "Make a school", "My schools", "Play Kept"] {
    tab.click(button)
    expect curtain_count(tab) == 1
  }
}

test "a curtain that the keys hold in a forgotten school goes with it" {
  tab = open_tab(address_of("Gone"))
  press_keys(tab, "n left")
  forget_row(tab, 1)
  wait(2s)
  expect curtain_count(tab) == 0 and listed(tab) == []
}

test "two tabs never lose each other's schools" {
  (one, other) = (open_tab(address_of("A")), open_tab(address_of("B")))
  one.click(role(:button, "My schools"))
  other.visit(address_of("C"))
  expect one.texts(css("dialog li strong")) == ["C", "B", "A"]
  one.press("escape")

  // This one is saved in the same instant, so the tab hasn't heard of it.
  one.store(:local, "made/{link_to(made("D", four_corners()))}", `{"rank":4}`, is_heard: false)
  one.visit(address_of("E"))
  forget_row(other, 4)
  expect listed(one) == ["E", "D", "C", "A"] and listed(other) == listed(one)
}

test "a move lists a school afresh if another tab has forgotten it" {
  (one, other) = (open_tab(address_of("Reef")), open_round(2))
  forget_row(other, 1)
  expect listed(one) == []
  one.click("Add")
  expect listed(other) == ["Reef"]
}

test "a link still opens if the browser can't save it, and the player is told" {
  tab = open_tab("/")
  tab.set_storage_full(true)
  tab.visit(address_of("Reef"))
  expect title(tab) == "Reef" and says(tab, "couldn't save that in My schools")
}

test "a fish that was picked for pairing isn't marked when its school is played" {
  tab = open_saved_draft("Mine", four_corners())
  tab.press_in(css("#fish-1"), "p")
  expect tab.count(css(".courting")) == 1
  tab.visit(share(tab))
  expect title(tab) == "Mine" and tab.count(css(".halo")) == 0
}

test "a link that's pasted in while the list is open joins it" {
  tab = open_tab(address_of("A"))
  tab.click(role(:button, "My schools"))
  tab.visit(address_of("B"))
  expect tab.texts(css("dialog li strong")) == ["B", "A"]
}
