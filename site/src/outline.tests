import random

import ./census { sides_of, take_census }
import ./curtain { Point }
import ./fish { Kind, mates_in }
import ./geometry { Spot, spot_of }
import ./rounds { Round }
import ./scatter { even_curtains }
import ./slip { settled }

// This is the arm of a tag that has one count.
const short_arm = vec2(18.75, 0.0)

fn edges(corners: [Spot]) -> List<(Spot, Spot)> {
  List.filled_by(corners.size, i => (corners[i], corners[(i + 1) % corners.size]))
}

fn area(corners: [Spot]) -> F64 { edges(corners).sum(((a, b)) => a.cross(b)) / 2.0 }

fn encloses(corners: [Spot], spot: Spot) -> Bool {
  corners.size >= 3 and edges(corners).all(((a, b)) => (b - a).cross(spot - a) > -0.000001)
}

test "the outlines together are as large as the water" (a: Curtain, b: Curtain, c: Curtain) {
  areas = List.filled_by(8, n => area(outline([a, b, c], [n % 2 == 0, n % 4 < 2, n < 4])))
  expect areas.sum().is_near(660_000.0, 0.001)
}

test "a point is inside the outline of its own compartment" (
  curtains: List<Curtain>,
  point: Point,
) {
  clear = curtains.filter(curtain => curtain.offset(point) != 0)
  expect encloses(outline(clear, sides_of(clear, point)), spot_of(point))
}

test "in each solved round, a tag is in its compartment and off the fish" {
  puzzle = Round.all[each(0..12)].puzzle()
  for compartment in take_census(puzzle.school, puzzle.solution) {
    spot = tag_spot(puzzle.school, puzzle.solution, compartment, short_arm)
    expect encloses(outline(puzzle.solution, compartment.sides), spot)
    expect puzzle.school.all(fish => (spot_of(fish.at) - spot).length() > 35.0)
  }
}

test "however the curtains lie, a tag is in its compartment and off the fish and hearts" {
  set_time_limit(2m)
  round = Round.all[each(0..12)]
  school = round.puzzle().school
  hearts = mates_in(school).map(((a, b)) => average([spot_of(a.at), spot_of(b.at)]))
  marks = school.map(fish => spot_of(fish.at)) + hearts
  var rng = random.new(1)
  for _ in 0..200 {
    curtains = even_curtains(edit rng, round.curtains).filter_map(it => settled(school, it, []))
    for compartment in take_census(school, curtains) {
      spot = tag_spot(school, curtains, compartment, short_arm)
      expect encloses(outline(curtains, compartment.sides), spot)

      // This is half the width of a tag that has one count.
      expect marks.all(mark => (mark - spot).length() > 27.0)
    }
  }
}

test "at a phone's size, fewer than one tag in a hundred reaches a fish" {
  set_time_limit(2m)
  across = each(vec2(1.0, 0.0), vec2(0.0, 1.0))
  var rng = random.new(1), tags = 0, overlaps = 0
  for round in Round.all {
    school = round.puzzle().school
    places = school.map(fish => spot_of(fish.at))
    for i in 0..60 {
      drawn = even_curtains(edit rng, 1 + i % round.curtains)
      curtains = drawn.filter_map(it => settled(school, it, []))
      for compartment in take_census(school, curtains) {
        counts = Kind.all.count(kind => compartment.count_of(kind) > 0)
        arm = across * [18.75, 26.25, 43.75][counts - 1]
        spot = tag_spot(school, curtains, compartment, arm)
        tags += 1

        // A fish's radius is 23, and that of a tag's ends is 15.
        if places.any(at => (at.max(spot - arm).min(spot + arm) - at).length() < 38.0) {
          overlaps += 1
        }
      }
    }
  }

  expect 100 * overlaps < tags
}
