import json

import ./helpers { at, corner_curtains, corner_fish, equal_draft, four_corners, upright }

test "a draft can be shared just when it has two kinds, and its curtains meet its conditions" {
  expect lacks(four_corners()) == []
  expect lacks(Draft()) == [:second_kind]
  expect lacks(equal_draft(corner_fish[..4], corner_curtains)) == [:second_kind]
  expect lacks(equal_draft(corner_fish, corner_curtains[..1])) == [:kinds_apart(2)]

  var draft = four_corners()
  draft.place_fish(:snapper, at(260, 150))
  draft.pair(1, 2)
  expect lacks(draft) == [:mates_together(1), :equal_counts]
  draft.switch_head_counts()
  expect lacks(draft) == [:mates_together(1)] and Design.of("Reef", draft) is none
}

test "a curtain that isn't needed is still provided" {
  draft = equal_draft(corner_fish, corner_curtains + [upright(950)])
  expect Design.of("Reef", draft)?.puzzle().curtains_provided() == 3
}

test "a blank name becomes A school, and any other is kept" {
  expect name_from(each("", "  ", "\u{a0}\u{3000}")) == "A school"
  expect name_from("<b>Zoë's</b> 50% & #1 reef? 🐟") == "<b>Zoë's</b> 50% & #1 reef? 🐟"
}

test "whatever is typed makes a name" (typed: Text, spaces: u8) {
  expect is_a_name(name_from(" ".repeat(spaces % 40) + typed))
}

test "a saved design is read only if it could have been shared" {
  design = Design.of("Reef", four_corners()) else panic("it's parted")
  saved = json.encode(design)
  expect json.try_decode<Design>(saved) == design
  (good, bad) = each(
    ("Reef", " "),
    (`"snapper","at":{"x":200`, `"bream","at":{"x":200`),
    (`"y":330`, `"y":630`),
  )
  expect saved.contains(good) and json.try_decode<Design>(saved.replace(good, bad)) is none
}
