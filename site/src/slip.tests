import random { Rng }

import ./geometry { Spot, direction_of, nearest_point, signed_distance, spot_of }
import ./handling { curtain_through }
import ./helpers { fish_at, line, tight, upright }
import ./rounds { Round }

test "a curtain slips off a fish by the shorter way" {
  school = [fish_at(:bream, 500, 330)]
  expect settled(school, upright(508), []) == upright(524)
  expect settled(school, upright(492), []) == upright(476)
}

test "a curtain slips further, if that leaves each fish on the side where the player had it" {
  (right, left) = (fish_at(:bream, 505, 230), fish_at(:wrasse, 490, 430))

  // The lane down x = 532 is nearer, but has both fish on its left.
  expect slips(upright(500)).has(upright(532)) and is_clear([right, left], upright(532))
  rest = settled([right, left], upright(500), []) else panic("there's a lane between them")
  expect x_at(rest, 230.0) < 505.0 - 23.0 and x_at(rest, 430.0) > 490.0 + 23.0
}

test "a curtain crosses a fish only if it must, and then as few as it can" {
  row = [fish_at(:bream, 450, 330), fish_at(:bream, 490, 330), fish_at(:wrasse, 530, 330)]
  expect settled(row, upright(494), []) == upright(554)

  // Here the way past two fish is shorter than the way past one.
  huddle = [fish_at(:bream, 495, 300), fish_at(:bream, 495, 360), fish_at(:wrasse, 532, 330)]
  expect settled(huddle, upright(500), []) == upright(556)
}

test "a slip moves neither end of a curtain more than 72 units, and never turns it round" {
  lanes = slips(line(500, 14, 500, 646))
  expect lanes.all(lane => lane.from.y == 14 and lane.to.y == 646)
  ends = lanes.flat_map(lane => [Int(lane.from.x), Int(lane.to.x)])
  expect ends.min() == 428 and ends.max() == 572
}

fn x_at(curtain: Curtain, y: F64) -> F64 {
  (from, to) = (spot_of(curtain.from), spot_of(curtain.to))
  from.x + (to.x - from.x) * (y - from.y) / (to.y - from.y)
}

test "a curtain that has no lane nearby doesn't settle" {
  wall = List.filled_by(9, i => fish_at(:bream, 340 + 40 * i, 330))
  expect settled(wall, upright(500), []) is none
}

test "a slip takes a hint only if it's near, keeps every fish's side, and nothing nearer does" {
  (school, hints) = (tight().school, tight().curtains)
  expect settled(school, upright(502), hints) == upright(503)
  expect settled(school, line(502, 400, 502, 200), hints) == line(503, 400, 503, 200)

  // This has the snapper on the wrong side.
  expect settled(school, upright(478), hints) == upright(454)

  // Here the steps of a slip find a gap that's nearer than the hint.
  expect settled([fish_at(:bream, 500, 330)], upright(508), [upright(527)]) == upright(524)

  pair = [fish_at(:snapper, 479, 330), fish_at(:bream, 527, 330)]
  expect onto_hint(pair, line(431, 14, 570, 646), hints[0]) == line(503, 14, 503, 646)
  expect onto_hint(pair, line(430, 14, 570, 646), hints[0]) is none
}

fn any_spot(edit rng: Rng) -> Spot { vec2(F64(rng.between(0, 1000)), F64(rng.between(0, 660))) }

// Each fish is as near to the hint as it can be, on one side or the other.
fn hemming_in(edit rng: Rng, hint: Curtain) -> List<Fish> {
  places = List.filled_by(20_000, _ => nearest_point(any_spot(edit rng)))
  near = places.filter(at => 23.0 < signed_distance(hint, spot_of(at)).abs() < 23.5)
  near.map(at => Fish { kind: :bream, at })
}

// Where a curtain meets the edges of the water.
fn ends_of(curtain: Curtain) -> List<Spot> {
  (from, run) = (spot_of(curtain.from), spot_of(curtain.to) - spot_of(curtain.from))
  alongs = [-from.x / run.x, (1000.0 - from.x) / run.x, -from.y / run.y, (660.0 - from.y) / run.y]
  ends = alongs.map(along => from + run * along)
  ends.filter(end => -0.001 < end.x < 1000.001 and -0.001 < end.y < 660.001)
}

// It may be long or short, and drawn either way.
fn any_drag_along(edit rng: Rng, hint: Curtain) -> Curtain {
  ends = ends_of(hint)
  loop {
    floats = List.filled_by(2, _ => {
      aside = direction_of(hint).perpendicular() * F64(rng.between(-20, 20))
      ends[0].mix(ends[ends.size - 1], rng.float()) + aside
    })

    drag = curtain_through(floats[0], floats[1]) else continue
    if ends_of(drag).all(end => signed_distance(hint, end).abs() <= 20.0) { return drag }
  }
}

fn expect_rough_drags_to_do(edit rng: Rng, school: [Fish], hints: [Curtain]) {
  for hint in hints {
    for _ in 0..10 {
      drag = any_drag_along(edit rng, hint)
      rest = settled(school, drag, hints) else panic("{drag} found no rest by {hint}")
      agreeing = school.count(fish => rest.side_of(fish.at) == hint.side_of(fish.at))
      expect agreeing == 0 or agreeing == school.size
    }
  }
}

test "a drag within 20 units of a hint at any slant divides the fish as it does, however tight" {
  set_time_limit(2m)
  var rng = random.new(1)
  for _ in 0..100 {
    hint = curtain_through(any_spot(edit rng), any_spot(edit rng)) else continue
    school = hemming_in(edit rng, hint)
    expect_rough_drags_to_do(edit rng, school, [hint])
  }
}

test "a drag within 20 units of any round's hint divides the fish as it does" {
  set_time_limit(2m)
  var rng = random.new(2)
  for round in Round.all {
    puzzle = round.puzzle()
    expect_rough_drags_to_do(edit rng, puzzle.school, puzzle.solution)
  }
}
