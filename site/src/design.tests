import json

import ./draft { Supply }
import ./helpers {
  at, corner_curtains, corner_fish, equal_draft, fish_at, four_corners, full_house, level, line,
  providing, upright,
}

test "a draft can be shared just when it has two kinds, and its curtains meet its conditions" {
  expect lacks(four_corners()) == []
  expect lacks(Draft()) == [:second_kind]
  expect lacks(equal_draft(corner_fish[..4], corner_curtains)) == [:second_kind]
  expect lacks(equal_draft(corner_fish, corner_curtains[..1])) == [:kinds_apart(2)]

  var draft = four_corners()
  draft.place_fish(:snapper, at(260, 150))
  draft.pair(1, 2)
  expect lacks(draft) == [:mates_together(1), :equal_counts]
  draft.switch_head_counts()
  expect lacks(draft) == [:mates_together(1)] and Design.of("Reef", draft) is none
}

test "a curtain that isn't needed is still provided" {
  draft = equal_draft(corner_fish, corner_curtains + [upright(950)])
  expect Design.of("Reef", draft)?.puzzle().curtains_provided() == 3
}

test "a school provides the number that was chosen, and its hints are its maker's curtains" {
  supply: Supply = each(2, 3, 4, 5)
  puzzle = reef(providing(supply, four_corners())).puzzle()
  expect puzzle.curtains_provided() == supply and puzzle.solution == corner_curtains
}

test "a draft can't provide fewer curtains than it takes" {
  expect lacks(providing(1, four_corners())) == [:enough_curtains(2, 1)]
  expect lacks(providing(3, full_house())) == [:enough_curtains(4, 3)]
  expect Design.of("Reef", providing(1, four_corners())) is none
  expect lacks(providing(1, equal_draft(corner_fish, [upright(950)] + corner_curtains)))
    == [:enough_curtains(2, 1)]

  // Plenty of curtains doesn't excuse the maker from laying them.
  expect lacks(providing(5, equal_draft(corner_fish, corner_curtains[..1]))) == [:kinds_apart(2)]
}

test "a school that provides fewer than were laid has only the hints that it needs" {
  curtains = [upright(950), corner_curtains[0], upright(60), corner_curtains[1], level(620)]
  supply: Supply = each(2, 3, 4, 5)
  puzzle = reef(providing(supply, equal_draft(corner_fish, curtains))).puzzle()
  expect puzzle.curtains_provided() == supply
  expect puzzle.solution == if supply == 5 { curtains.list() } else { corner_curtains }
}

test "a curtain that's laid twice is needed only once" {
  draft = equal_draft(corner_fish, corner_curtains[..1].list() + corner_curtains)
  expect reef(providing(2, draft)).puzzle().solution == corner_curtains
}

test "one curtain may do where no two of the three would" {
  school = [
    fish_at(:snapper, 100, 100), fish_at(:snapper, 300, 100),
    fish_at(:bream, 500, 100), fish_at(:bream, 700, 100),
  ]
  draft = equal_draft(school, [upright(200), upright(400), upright(600)])
  expect reef(providing(each(1, 2), draft)).puzzle().solution == [upright(400)]
}

test "schools that provide different numbers are separate, but the number laid is As laid" {
  (as_laid, four) = (reef(four_corners()), reef(providing(4, four_corners())))
  expect reef(providing(2, four_corners())) == as_laid
  expect not four.is_same_as(as_laid) and not as_laid.is_same_as(four)
  expect not four.is_same_as(reef(providing(5, four_corners())))
  expect four.is_same_as(reef(providing(4, equal_draft(corner_fish.reversed(), corner_curtains))))
}

test "a blank name becomes A school, and any other is kept" {
  expect name_from(each("", "  ", "\u{a0}\u{3000}")) == "A school"
  expect name_from("<b>Zoë's</b> 50% & #1 reef? 🐟") == "<b>Zoë's</b> 50% & #1 reef? 🐟"
}

test "whatever is typed makes a name" (typed: Text, spaces: u8) {
  expect is_a_name(name_from(" ".repeat(spaces % 40) + typed))
}

test "a saved design is read only if it could have been shared" {
  design = Design.of("Reef", four_corners()) else panic("it's parted")
  saved = json.encode(design)
  expect json.try_decode<Design>(saved) == design
  (good, bad) = each(
    ("Reef", " "),
    (`"snapper","at":{"x":200`, `"bream","at":{"x":200`),
    (`"y":330`, `"y":630`),
  )
  expect saved.contains(good) and json.try_decode<Design>(saved.replace(good, bad)) is none
}

test "a saved design keeps its number, and is read only if that's enough" {
  design = reef(providing(4, four_corners()))
  saved = json.encode(design)
  expect json.try_decode<Design>(saved) == design
  expect json.try_decode<Design>(saved.replace(`"supply":4`, "\"supply\":{each(0, 1, 6)}")) is none
}

fn reef(draft: Draft) -> Design { Design.of("Reef", draft) else panic("it's parted") }

test "a school is the same in whatever order it was made, and wherever its floats are" {
  curtains = [line(800, 330, 200, 330), upright(500)]
  expect reef(four_corners()).is_same_as(reef(equal_draft(corner_fish.reversed(), curtains)))

  var (one, other) = (four_corners(), four_corners())
  one.pair(0, 1)
  other.unpair(6)
  other.pair(1, 0)
  other.pair(7, 6)
  expect one != other and reef(one).is_same_as(reef(other))
}

test "schools that differ in name, fish, conditions or curtains are separate" {
  var base = four_corners()
  base.switch_head_counts()
  base.place_fish(:snapper, at(100, 100))
  base.pair(0, 1)
  var draft = copy base
  match each(0..8) {
    0 => draft.move_fish(0, at(201, 150))
    1 => draft.place_fish(:snapper, at(400, 100))
    2 => draft.unpair(6)
    3 => {
      draft.unpair(0)
      draft.pair(0, 8)
    }
    4 => _ = draft.put_curtain(0, upright(501))
    5 => _ = draft.put_curtain(2, upright(500))
    6 => {
      for _ in 0..2 { draft.remove_fish(4) }
      for fish in corner_fish[4..6] { draft.place_fish(:wrasse, fish.at) }
    }
    else => {
      base.remove_fish(8)
      draft.remove_fish(8)
      draft.switch_head_counts()
    }
  }

  expect not reef(draft).is_same_as(reef(base)) and not reef(base).is_same_as(reef(draft))
  expect Design.of("reef", base)?.is_same_as(reef(base)) == false
}
