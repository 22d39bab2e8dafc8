// How a curtain that's let go on a fish gets off it.
import vectors { vec2 }

import ./curtain { Curtain, Point }
import ./fish { Fish, is_clear }
import ./geometry { Spot, direction_of, spot_of }
import ./handling { crossing, curtain_through, least_span }

// To get off a fish, each end of a curtain may slip this many steps either way.
const slip_steps = 18
const slip_step = 4

// A slip may take a hint that's this near both floats, which is as far as those steps go.
const hint_reach = slip_steps * slip_step

// How roughly a hint may be followed. Only the claims use this, and a slip mustn't go by it.
const rough_aim = 20

// Where a curtain comes to rest when it's let go. If it's on a fish, it slips into the nearest
// clear lane, and if possible into one that leaves every fish on the side where the player had it.
// The hints are the school's whole solution, whether or not they've been shown.
pub fn settled(school: [Fish], curtain: Curtain, hints: [Curtain]) -> Curtain? {
  claim if is_clear(school, curtain) { result == curtain }
  claim if result is some(rest) { is_clear(school, rest) }

  // It goes back only if there's no clear lane, and otherwise crosses as few fish as it can.
  claim if not is_clear(school, curtain) {
    every lane in slips(curtain) {
      if is_clear(school, lane) {
        result is some(rest)
          and fish_crossed(school, curtain, rest) <= fish_crossed(school, curtain, lane)
      }
    }
  }

  claim if result is some(rest) and rest != curtain {
    slips(curtain).has(rest) or any hint in hints { onto_hint(school, curtain, hint) == rest }
  }

  // However narrow the gap, following a hint roughly is as good as laying it.
  claim every hint in hints {
    if is_clear(school, hint) and follows(curtain, hint) {
      result is some(rest) and (keeps_sides(school, hint, rest) or swaps_sides(school, hint, rest))
    }
  }

  // The curtain already has the fish on the sides that such a hint does, so it need only keep them.
  prove every hint in hints {
    if is_clear(school, hint) and follows(curtain, hint) {
      keeps_sides(school, hint, curtain) or swaps_sides(school, hint, curtain)
    }
  } by {
    following_a_hint_keeps_its_sides(school, curtain, hint)
  }

  if is_clear(school, curtain) { return curtain }
  lanes = slips(curtain).filter(lane => is_clear(school, lane))
  lanes.first_where(lane => crosses_none(school, curtain, lane))
    else hints.filter_map(hint => onto_hint(school, curtain, hint)).first()
    else lanes.min_by(
      lane => school.count(fish => lane.side_of(fish.at) != curtain.side_of(fish.at))
    )
}

spec fn fish_crossed(school: [Fish], from: Curtain, to: Curtain) -> Int {
  school.count(fish => to.side_of(fish.at) != from.side_of(fish.at))
}

spec fn keeps_sides(school: [Fish], from: Curtain, to: Curtain) -> Bool {
  every fish in school { to.side_of(fish.at) == from.side_of(fish.at) }
}

spec fn swaps_sides(school: [Fish], from: Curtain, to: Curtain) -> Bool {
  every fish in school { to.side_of(fish.at) != from.side_of(fish.at) }
}

// A curtain that's within `rough_aim` of a hint from edge to edge has its floats that near, and has
// all the water that's further off on the same sides as the hint does, or else all on the other.
spec fn follows(curtain: Curtain, hint: Curtain) -> Bool {
  hint.comes_within(rough_aim, curtain.from)
    and hint.comes_within(rough_aim, curtain.to)
    and any is_same: Bool {
      every point: Point {
        hint.comes_within(rough_aim, point)
          or (curtain.side_of(point) == hint.side_of(point)) == is_same
      }
    }
}

// The places that a curtain can slip to, with the nearest first.
fn slips(curtain: Curtain) -> List<Curtain> {
  var shifts = List<Spot>()
  for near in -slip_steps..=slip_steps {
    for far in -slip_steps..=slip_steps { shifts.push(vec2(F64(near), F64(far)) * F64(slip_step)) }
  }

  shifts.sort_by(shift => shift.length_squared())
  shifts.filter_map(shift => with_ends_shifted(curtain, shift.x, shift.y))
}

fn with_ends_shifted(curtain: Curtain, near: F64, far: F64) -> Curtain? {
  (from, to) = (spot_of(curtain.from), spot_of(curtain.to))
  (enters, leaves) = crossing(from, direction_of(curtain))
  slope = (far - near) / max(leaves - enters, least_span)
  sideways = direction_of(curtain).perpendicular()
  shift = near - enters * slope
  curtain_through(from + sideways * shift, to + sideways * (shift + (to - from).length() * slope))
}

// A made school's gap may have room for nothing but its hint, which the steps of a slip would miss.
// The floats move straight onto the hint if rounding allows, and otherwise go to the hint's own.
fn onto_hint(school: [Fish], curtain: Curtain, hint: Curtain) -> Curtain? {
  // A hint is never given away to a curtain that has any fish on the wrong side.
  claim if result is some(lane) {
    is_clear(school, lane) and keeps_sides(school, curtain, lane)
  }

  claim if is_clear(school, hint) and follows(curtain, hint) { result is not none }

  proof following_a_hint_keeps_its_sides(school, curtain, hint)
  if not hint.comes_within(hint_reach, curtain.from) { return none }
  if not hint.comes_within(hint_reach, curtain.to) { return none }

  moved = curtain_through(foot_on(hint, curtain.from), foot_on(hint, curtain.to)) else hint
  [moved, hint, backward(hint)].first_where(
    lane => is_clear(school, lane) and crosses_none(school, curtain, lane)
  )
}

fn crosses_none(school: [Fish], from: Curtain, to: Curtain) -> Bool {
  claim result == keeps_sides(school, from, to)

  school.all(fish => to.side_of(fish.at) == from.side_of(fish.at))
}

proof fn following_a_hint_keeps_its_sides(school: [Fish], curtain: Curtain, hint: Curtain) {
  claim if is_clear(school, hint) and follows(curtain, hint) {
    is_clear(school, backward(hint))
      and swaps_sides(school, hint, backward(hint))
      and (keeps_sides(school, hint, curtain) or swaps_sides(school, hint, curtain))
  }

  if not is_clear(school, hint) { return }
  prove every fish in school { not hint.comes_within(rough_aim, fish.at) }
}

fn backward(curtain: Curtain) -> Curtain { Curtain { from: curtain.to, to: curtain.from } }

// The spot on a curtain's line that's nearest to this point.
fn foot_on(curtain: Curtain, point: Point) -> Spot {
  (start, direction) = (spot_of(curtain.from), direction_of(curtain))
  start + direction * direction.dot(spot_of(point) - start)
}
