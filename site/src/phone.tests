// A phone shows the whole puzzle at once, whichever way it's held. Sizes here are in pixels.
import random
import test_tabs { BoundingBox, BrowserTab, css, open_tab, role, wait }

import ./census { take_census }
import ./curtain { Curtain }
import ./draft { Draft }
import ./helpers { equal_draft, fish_at, four_corners, full_house, line, providing, upright }
import ./player {
  address_of, choose_supply, conditions, curtains_left, drag, fish_shown, open_four_corners,
  open_on_phone, open_round, open_saved_draft, press_keys, provided, share, solve, title, touch,
}
import ./rounds { Round }
import ./ruler { is_inside }
import ./scatter { even_curtains }
import ./slip { settled }
import ./viewport { Viewport, laptop, phones, resize, short_phones, sideways_phone, upright_phone }

with test_tabs

test "a phone shows the water, the buttons and the three conditions of round 10 together" {
  phone = each(sideways_phone, upright_phone)
  tab = open_round(10)
  drag(tab, 470, 100, 470, 500)
  drag(tab, 100, 330, 800, 330)
  resize(tab, phone)
  expect tab.texts(css(".condition small"))
    == ["3 are still mixed", "Now 4, 5, 7, 8", "4 of 4 pairs"]

  parts = tab.bounding_boxes(css("#water, .toolbar button, .condition"))
  expect parts.count(part => is_inside(part, phone.box())) == 10

  marks = tab.bounding_boxes(css("#water .fish-art, .heart, .float"))
  for tag in tab.bounding_boxes(css(".tag rect")) {
    expect is_inside(tag, parts[0]) and not marks.any(mark => mark.overlaps(tag))
  }
}

fn expect_it_all_in(window: Viewport, tab: BrowserTab, is_draft: Bool = false) {
  controls = "#water, .curtains-left, .toolbar button, header button"
  rules = ".condition .box, .condition strong, .condition small"
  needed = tab.bounding_boxes(css("{controls}, {rules}"))

  // The toolbar has 6 buttons, or 11 in the draft, and the header has 17.
  expect needed.size == (if is_draft { 30 } else { 25 }) + 3 * tab.count(css(".condition"))
  expect needed.filter(part => not is_inside(part, window.box())) == []
  expect is_inside(tab.bounding_box(css(".conditions")), window.box())
  expect not tab.overflows_horizontally(css("html, .toolbar button, .condition"))

  parts = needed + tab.bounding_boxes(css("h1, .diver, .speech, hgroup, .provided, .tallies"))
  for i, part in parts {
    expect parts[..i].filter(other => other.overlaps(part)) == []
  }
}

fn expect_the_whole_puzzle(tab: BrowserTab, phone: Viewport, is_draft: Bool = false) {
  expect_it_all_in(phone, tab, is_draft: is_draft)

  // The figures shrink with the water in a smaller window. A line of text is a whole number of
  // pixels high, and up to 1.2 times its size.
  if min(phone.width, phone.height) < 390 { return }
  expect tab.bounding_boxes(css(".tag text")).all(figure => figure.height.round() >= 12.0)
}

// The more compartments there are, the longer the list of head counts is.
fn busiest_curtains(round: Round) -> List<Curtain> {
  school = round.puzzle().school
  var rng = random.new(1)
  tries = List.filled_by(200, _ => {
    even_curtains(edit rng, round.curtains).filter_map(it => settled(school, it, []))
  })

  tries.max_by(curtains => take_census(school, curtains).size) else panic("there are tries")
}

test "every round fits each phone, however busy the board, and the water never moves" {
  set_time_limit(2m)
  round = Round.all[each(0..12)]
  tab = open_round(round.number())
  var waters = List<BoundingBox>()
  for phone in phones {
    resize(tab, phone)
    expect_the_whole_puzzle(tab, phone)
    waters.push(tab.bounding_box(css("#water")))
  }

  resize(tab, laptop)
  for it in busiest_curtains(round) { drag(tab, it.from.x, it.from.y, it.to.x, it.to.y) }
  for i, phone in phones {
    resize(tab, phone)
    expect_the_whole_puzzle(tab, phone)
    expect tab.bounding_box(css("#water")) == waters[i]
  }
}

test "every round fits a short phone" {
  set_time_limit(2m)
  window = short_phones[each(0..6)]
  tab = open_on_phone("/", window)
  for round in Round.all {
    tab.tap("Round {round.number()}")
    expect_it_all_in(window, tab)
  }
}

test "Four corners fits a short phone, in the draft and in play, and a finger can win it" {
  set_time_limit(2m)
  window = short_phones[each(0..6)]
  tab = open_four_corners(window: window, has_touch_screen: true)
  expect_it_all_in(window, tab, is_draft: true)
  tab.visit(share(tab))
  expect_it_all_in(window, tab)
  touch(tab, [(500, 100), (500, 560)])
  touch(tab, [(100, 330), (900, 330)])
  wait(4s)
  expect tab.is_visible("All 8 counted!")
}

// These make 16 compartments, which is as many as five curtains can.
const star: List<Curtain> = [
  line(300, 270, 700, 270), line(700, 270, 380, 490), line(380, 490, 500, 140),
  line(500, 140, 620, 490), line(620, 490, 300, 270),
]

// Forty mated fish, which a curtain down x = 470 parts. The star leaves no compartment empty, and
// has ten or more in two of them, so no list of head counts is longer.
fn wordiest(curtains: [Curtain]) -> Draft {
  var places = List.filled_by(15, i => (60 + 60 * (i / 5), 340 + 60 * (i % 5)))
  places += [(310, 210), (100, 240), (310, 570), (410, 300), (440, 410)]
  places += List.filled_by(11, i => (940 - 60 * (i / 5), 340 + 60 * (i % 5)))
  places += [(500, 60), (500, 230), (500, 340), (500, 520), (560, 410), (600, 300), (690, 90)]
  places += [(700, 580), (900, 170)]
  school = List.filled_by(40, i => {
    fish_at(if i < 20 { :snapper } else { :bream }, places[i].0, places[i].1, pair: i / 2)
  })

  equal_draft(school, curtains)
}

// It tries both sides of each size where the layout changes, and others at random.
fn upright_windows() -> List<Viewport> {
  var rng = random.new(1), windows = List<Viewport>()
  for width in [320, 359, 360, 390, 574, 575, 600] {
    for height in [550, 661, 662, 760] { windows.push(Viewport(width, max(width, height))) }
  }

  for _ in 0..20 {
    width = rng.between(320, 600)
    windows.push(Viewport(width, rng.between(max(width, 550), 900)))
  }

  windows
}

test "upright phones from 320 by 550 fit the longest conditions, in the draft and in play" {
  set_time_limit(3m)
  is_draft = each(true, false)
  tab = open_saved_draft("Star", wordiest(star), has_touch_screen: true)
  if not is_draft {
    tab.visit(address_of("Star", draft: providing(5, wordiest([upright(470)]))))

    // A drag that started on an earlier curtain would take hold of it.
    for it in star {
      (x, y) = (it.from.x + (it.to.x - it.from.x) / 5, it.from.y + (it.to.y - it.from.y) / 5)
      drag(tab, x, y, it.to.x, it.to.y)
    }
  }

  expect conditions(tab)[1] == "Now {"1, ".repeat(14)}11, 15"
  for window in upright_windows() {
    resize(tab, window)
    expect_it_all_in(window, tab, is_draft: is_draft)
  }
}

// Most of these are the shortest window of their width that had room for water of this size.
test "the water is no smaller than it has always been, wherever there was room for it" {
  set_time_limit(2m)
  tab = open_four_corners(has_touch_screen: true)
  for (button, width, height, water) in [
    ("Make a school", 375, 627, 333.0), ("Make a school", 390, 606, 333.0),
    ("Make a school", 390, 800, 495.0), ("Round 1", 390, 590, 393.0), ("Round 5", 390, 610, 393.0),
    ("Round 12", 320, 735, 448.0), ("Round 12", 340, 649, 393.0), ("Round 12", 375, 651, 393.0),
    ("Round 12", 390, 630, 393.0), ("Round 12", 600, 616, 393.0), ("Round 12", 390, 800, 531.0),
  ] {
    window = Viewport(width, height)
    resize(tab, window)
    tab.press_in(button, "enter")
    expect_it_all_in(window, tab, is_draft: button == "Make a school")
    expect tab.bounding_box(css("#water")).height >= water
  }
}

test "the water's height goes by the window, and on a short phone by the conditions too" {
  set_time_limit(2m)
  tab = open_four_corners(has_touch_screen: true)
  for (window, expected) in [
    (Viewport(320, 550), [268, 344, 324, 304]),
    (Viewport(375, 553), [284, 360, 340, 320]),
    (Viewport(375, 667), [363, 399, 399, 399]),
    (Viewport(600, 900), [596, 632, 632, 632]),
    (Viewport(601, 900), [650, 650, 650, 650]),
    (Viewport(960, 500), [429, 429, 429, 429]),
    (Viewport(961, 500), [370, 370, 370, 370]),
  ] {
    resize(tab, window)
    for i, button in ["Make a school", "Round 1", "Round 5", "Round 12"] {
      tab.press_in(button, "enter")
      expect tab.bounding_box(css("#water")).height.round() == F64(expected[i])
    }
  }
}

test "on a phone, a tag that has three counts keeps its ends off the fish" {
  phone = each(sideways_phone, upright_phone)
  tab = open_round(12)
  for it in busiest_curtains(:drop_off)[..3] { drag(tab, it.from.x, it.from.y, it.to.x, it.to.y) }
  resize(tab, phone)
  tag = tab.bounding_box(css(".tag[aria-label='4 snapper, 2 wrasse, 3 bream'] rect"))
  expect not tab.bounding_boxes(css("#water .fish-art")).any(fish => fish.overlaps(tag))
}

test "a notice covers none of the buttons or conditions" {
  phone = each(sideways_phone, upright_phone)
  tab = open_round(12)
  press_keys(tab, "n", times: 5)
  resize(tab, phone)
  drag(tab, 50, 50, 50, 50)
  notice = tab.bounding_box(css(".toast"))
  expect is_inside(notice, phone.box())
  expect not tab.bounding_boxes(css(".toolbar, .condition")).any(part => part.overlaps(notice))
}

test "the result, the help and open water can be used on each phone" {
  set_time_limit(2m)
  phone = phones[each(0..6)]
  tab = open_round(7)
  solve(tab, Round.cove.puzzle())
  resize(tab, phone)
  wait(4s)
  expect is_inside(tab.bounding_box(css(".result")), tab.bounding_box(css("#water")))
  for button in ["Next round", "How to play", "Close", "Open water", "Find a school"] {
    tab.tap(button)

    // A quicker tap in the same place would be ignored, as a double press.
    wait(1s)
  }

  expect tab.is_visible("In open water")
}

test "the longest result fits in a short phone's water" {
  set_time_limit(2m)
  tab = open_saved_draft("Four corners", providing(5, four_corners()), has_touch_screen: true)
  tab.visit(share(tab))
  for it in four_corners().curtains { drag(tab, it.from.x, it.from.y, it.to.x, it.to.y) }
  wait(4s)
  expect tab.count(css(".result p")) == 3
  for window in short_phones {
    resize(tab, window)
    card = tab.bounding_box(css(".result"))
    expect is_inside(card, tab.bounding_box(css("#water")))
    expect tab.bounding_boxes(css(".result *")).all(part => is_inside(part, card))
  }
}

test "forty fish fit each phone, in the draft and in play" {
  set_time_limit(3m)
  sender = open_saved_draft("W".repeat(30), full_house())
  friend = open_tab(share(sender), browser: "friend")
  for it in full_house().curtains[1..] { drag(friend, it.from.x, it.from.y, it.to.x, it.to.y) }
  for phone in phones {
    for tab in [sender, friend] { resize(tab, phone) }
    expect_the_whole_puzzle(sender, phone, is_draft: true)
    expect_the_whole_puzzle(friend, phone)
  }
}

test "a school can be made, shared, played and forgotten by finger, either way up" {
  set_time_limit(3m)
  phone = each(sideways_phone, upright_phone)
  tab = open_on_phone("/", phone)
  tab.tap("Make a school")
  for x in [200, 300, 400] { touch(tab, [(x, 150)]) }
  tab.tap("Remove")
  tab.tap("Bream")
  touch(tab, [(700, 400)])
  touch(tab, [(700, 400), (800, 500)])
  tab.tap("Pair")
  for x in [200, 300] { touch(tab, [(x, 150)]) }
  tab.tap("Curtain")
  touch(tab, [(500, 100), (500, 560)])
  tab.tap("Equal head counts")
  expect fish_shown(tab) == ["snapper 200 150", "snapper 300 150", "bream 800 500"]
  expect conditions(tab) == ["None is mixed", "Now 1, 2", "1 of 1 pairs"]
  expect_the_whole_puzzle(tab, phone, is_draft: true)

  tab.tap("Undo")
  name = "W".repeat(30)
  tab.type("The school's name", name)
  for button in [
    role(:button, "Share"), "Close", role(:button, "My schools"), "Play {name}",
    role(:button, "My schools"), "Forget {name}", css(".confirm .danger"),
  ] {
    tab.tap(button)
    wait(1s)
    if tab.count(css("dialog")) > 0 {
      expect tab.bounding_boxes(css("dialog")).all(box => is_inside(box, phone.box()))
      expect not tab.overflows_horizontally(css("dialog"))
    }
  }

  expect title(tab) == "Off the jetty"
}

test "the curtains provided can be chosen on a phone, where the setting sits by the name" {
  set_time_limit(2m)
  phone = phones[each(0..6)]
  tab = open_four_corners(window: phone, has_touch_screen: true)
  column = tab.bounding_boxes(css("hgroup, .provided, .slate > div"))
  expect column.size == 3 and column.all(it => it.x == column[0].x)

  // The list that a tap opens is the browser's own, which a test can't touch.
  tab.tap(css(".provided select"))
  expect tab.is_focused("Curtains provided")
  choose_supply(tab, "5")
  expect provided(tab) == "5"
  tab.scroll_by(css("main"), 0.0, -1000.0)
  expect_the_whole_puzzle(tab, phone, is_draft: true)
  friend = open_tab(share(tab), browser: "friend")
  expect curtains_left(friend) == "5 of 5 curtains left"
}
