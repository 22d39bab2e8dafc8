import ./helpers { corner_curtains, corner_fish, four_corners, full_house, line, made, providing }

// A well-formed link to Four corners, with one thing changed that no maker could have.
pub fn forged_link(forgery: Forgery) -> Text {
  var name = "Four corners", curtains = corner_curtains
  var school = corner_fish.map(fish => (fish.kind, fish.at.x, fish.at.y, fish.pair))
  match forgery {
    :nothing => {}
    :a_stray_bream => school[0].0 = :bream
    :a_curtain_on_a_fish => curtains[0] = line(310, 100, 310, 560)
    :a_spare_on_a_fish => curtains.push(line(0, 520, 1000, 520))
    :six_curtains => curtains += [10, 20, 30, 40].map(x => line(x, 100, x, 560))
    :one_kind => school = school[..4].list()
    :uneven_groups => school.push((:snapper, 100, 100, none))
    :crowded_fish => school[0].1 = 270
    :a_fish_at_the_edge => school[0].2 = 59
    :a_lone_mate => school[0].3 = 1
    :divided_mates => for i in [1, 2] { school[i].3 = 1 }
    :a_huge_pair_number => for i in [6, 7] { school[i].3 = 1_000_000 }
    :a_blank_name => name = " "
    :a_long_name => name = "x".repeat(31)
  }

  sealed(bytes.encode(Cargo.made(name, :equal, school, curtains)))
}

pub type Forgery =
  | nothing
  | a_stray_bream
  | a_curtain_on_a_fish
  | a_spare_on_a_fish
  | six_curtains
  | one_kind
  | uneven_groups
  | crowded_fish
  | a_fish_at_the_edge
  | a_lone_mate
  | divided_mates
  | a_huge_pair_number
  | a_blank_name
  | a_long_name

test "a well-formed link is refused if its school couldn't have been shared" {
  for forgery in Forgery.all {
    expect (stage_in(forged_link(forgery)) is none) == (forgery != :nothing)
  }

  for seed in [0, -1, 100_000] {
    expect stage_in(link_to(:open_water(Wishes {}, seed))) is none
  }
}

// Cargo's own type can't hold a number that's out of range.
type LooseCargo = supplied(
  name: Text,
  head_counts: HeadCounts,
  school: List<PackedFish>,
  curtains: List<Curtain>,
  supply: Int,
)

LooseCargo is Bytes

test "a well-formed link is refused if it provides too few curtains, or too many" {
  school = corner_fish.map(fish => (fish.kind, fish.at.x, fish.at.y, fish.pair))
  supply = each(-1..8)
  link = sealed(bytes.encode(LooseCargo.supplied("Reef", :equal, school, corner_curtains, supply)))
  provided = stage_in(link).map(stage => Int(stage.puzzle().curtains_provided()))
  expect provided == if 2 <= supply <= 5 { some(supply) } else { none }
}

test "a link that's cut short anywhere, or has a character changed, lost or added, is refused" {
  stage = each(
    Stage.round(:arch),
    Stage.open_water(Wishes {}, 335),
    made("Reef", four_corners()),
    made("Reef", providing(4, four_corners())),
  )
  link = link_to(stage)
  expect stage_in(link) == stage
  for at in 0..link.size {
    (before, after) = (link[..at], link[at + 1..])
    expect stage_in(before) is none and stage_in(before + after) is none
    for char in ["A", "B", "0", "f", "-", "é"] {
      expect stage_in(before + char + after) is none or before + char + after == link
      expect stage_in(link[..at + 1] + char + after) is none
    }
  }
}

test "no text makes the reader panic" (text: Text, body: List<u8>) {
  expect stage_in(text) is none and stage_in(label + text) is none
  _ = stage_in(sealed(body))
}

test "the longest link there could be adds under 1,000 characters" {
  // Every number here takes as many bytes as it ever can.
  school = List.filled(40, (Kind.wrasse, X(940), Y(600), some(19)))
  curtains = List.filled(5, line(1000, 660, 999, 659))
  longest = sealed(bytes.encode(Cargo.supplied("🐟".repeat(30), :equal, school, curtains, 5)))
  expect "#{longest}".size < 1000

  full = made("🐟".repeat(30), full_house())
  expect link_to(full).size < longest.size and stage_in(link_to(full)) == full
}

test "links that have already been sent go on giving the same schools" {
  expect stage_in("school=wTCtwMmH8d1df928") == Stage.round(:arch)
  expect stage_in("school=wsuyg-xFWk_nywEABRlPAQ7a7a608c")
    == Stage.open_water(Wishes { curtains: 5, wants_mates: true }, 335)

  sent = "school=xOnfTEZvdXIgY29ybmVyc8CaJ2hkwI48GMgYluBkwI48GSwBGMjgZMCOPBm8Ahn0AeBkwI48GSADGcIB4"
    + "GTAjkUYyBn0AeBkwI5FGSwBGcIB4GTAXIkZvAIYlgBkwFyJGSADGMgAogJhCrgVgout-LIZ9AEZMAKCi634shn0ARhk"
    + "gout-LIZhAMZSgGCi634shhkGUoBa4239de4"
  expect stage_in(sent) == made("Four corners", four_corners())

  with_four = "school=xeO9TEZvdXIgY29ybmVyc8CaJ2hkwI48GMgYluBkwI48GSwBGMjgZMCOPBm8Ahn0AeBkwI48GSADG"
    + "cIB4GTAjkUYyBn0AeBkwI5FGSwBGcIB4GTAXIkZvAIYlgBkwFyJGSADGMgAogJhCrgVgout-LIZ9AEZMAKCi634shn0A"
    + "Rhkgout-LIZhAMZSgGCi634shhkGUoBBAa7159204"
  expect stage_in(with_four) == made("Four corners", providing(4, four_corners()))

  // My schools saves each school under its link, so the links that are written can't change either.
  for link in [sent, with_four] { expect stage_in(link).map(stage => link_to(stage)) == link }
}

// This spells a school out, so that it doesn't depend on how a Puzzle is laid out.
fn fingerprint(stages: [Stage]) -> Text {
  var text = ""
  for stage in stages {
    puzzle = stage.puzzle()
    text.add("\n{puzzle.head_counts.name} {puzzle.curtains_provided()}")
    for it in puzzle.school {
      text.add(", {it.kind.name} {it.at.x} {it.at.y} {it.pair else -1}")
    }

    for it in puzzle.solution { text.add(", {it.from.x} {it.from.y} {it.to.x} {it.to.y}") }
  }

  checksum(text)
}

// If one of these two fails, links that have been sent would give other schools. Mend the code.
test "the rounds stay as they are" {
  expect fingerprint(Round.all.map(round => Stage.round(round))) == "ba0750b8"
}

test "the schools of open water stay as they are" {
  set_time_limit(2m)
  (curtains, expected) = each((2, "20b1d5cc"), (3, "b0eed079"), (4, "d9f37909"), (5, "ea6cf862"))
  var stages = List<Stage>()
  for wants_equal_counts in [false, true] {
    for wants_mates in [false, true] {
      for seed in [1, 2, 335, 4096, 12_345, 50_000, 77_777, 99_999] {
        stages.push(:open_water(Wishes { curtains, wants_equal_counts, wants_mates }, seed))
      }
    }
  }

  expect fingerprint(stages) == expected
}
