// How a curtain follows a hand. This works in fractions, and rounds to a Curtain at the end.
import vectors { Vec2, vec2 }

import ./curtain { Curtain, Point, water_height, water_width }
import ./fish { Fish, is_clear }

// The handles stay this far inside the water, where they can be reached, and this far apart.
const handle_margin = 14.0
const least_span = 120.0

// To get off a fish, each end of a curtain may slip this many steps either way.
const slip_steps = 18
const slip_step = 4.0

// A slip may take a hint that's this near both floats, which is as far as those steps go.
const hint_reach = 72

// Unlike a Point, a Spot may be outside the water.
pub type Spot = Vec2<F64>

pub fn spot_of(point: Point) -> Spot { vec2(F64(point.x), F64(point.y)) }

pub fn nearest_point(spot: Spot) -> Point {
  Point {
    x: spot.x.round().to_int_clamped(0, water_width),
    y: spot.y.round().to_int_clamped(0, water_height),
  }
}

pub fn direction_of(curtain: Curtain) -> Spot {
  (spot_of(curtain.to) - spot_of(curtain.from)).normalize_or_zero()
}

pub fn middle_of(curtain: Curtain) -> Spot { spot_of(curtain.from).mix(spot_of(curtain.to), 0.5) }

// This has the same sign as `Curtain.offset`.
pub fn signed_distance(curtain: Curtain, spot: Spot) -> F64 {
  direction_of(curtain).cross(spot - spot_of(curtain.from))
}

pub fn rounded(from: Spot, to: Spot) -> Curtain? {
  Curtain.between(nearest_point(from), nearest_point(to))
}

pub fn curtain_through(from: Spot, to: Spot) -> Curtain? {
  (first, second) = try fitted(from, to)
  rounded(first, second)
}

// Moves two handles along their line, until they're apart and in the water. It's none if the line
// misses the water.
pub fn fitted(from: Spot, to: Spot) -> (Spot, Spot)? {
  direction = try (to - from).normalize()
  (enters, leaves) = crossing(from, direction)
  if leaves - enters < least_span { return none }

  first = min(max(0.0, enters), leaves - least_span)
  second = min(max((to - from).length(), first + least_span), leaves)
  (from + direction * first, from + direction * second)
}

// How far along a line it enters the part of the water where handles can be, and leaves it.
fn crossing(from: Spot, direction: Spot) -> (F64, F64) {
  across = stretch_within(from.x, direction.x, F64(water_width))
  down = stretch_within(from.y, direction.y, F64(water_height))
  (max(across.0, down.0), min(across.1, down.1))
}

fn stretch_within(start: F64, rate: F64, size: F64) -> (F64, F64) {
  (low, high) = (handle_margin - start, size - handle_margin - start)
  if rate != 0.0 {
    return (min(low / rate, high / rate), max(low / rate, high / rate))
  }

  if low <= 0.0 <= high { (-F64.infinity(), F64.infinity()) } else { (0.0, 0.0) }
}

pub fn slid(curtain: Curtain, step: Spot) -> Curtain? {
  curtain_through(spot_of(curtain.from) + step, spot_of(curtain.to) + step)
}

// Where a curtain comes to rest when it's let go. If it's on a fish, it slips into the nearest
// clear lane, and if possible into one that leaves every fish on the side where the player had it.
// The hints are the school's whole solution, whether or not they've been shown.
pub fn settled(school: [Fish], curtain: Curtain, hints: [Curtain] = []) -> Curtain? {
  claim if is_clear(school, curtain) { result == curtain }
  claim if result is some(rest) { is_clear(school, rest) }

  // It goes back only if there's no clear lane, and otherwise crosses as few fish as it can.
  claim if not is_clear(school, curtain) {
    every lane in slips(curtain) {
      if is_clear(school, lane) {
        result is some(rest)
          and fish_crossed(school, curtain, rest) <= fish_crossed(school, curtain, lane)
      }
    }
  }

  claim if result is some(rest) and rest != curtain {
    slips(curtain).has(rest) or any hint in hints { onto_hint(school, curtain, hint) == rest }
  }

  // A slip never needlessly undoes the player's sorting.
  claim if result is some(rest) and not keeps_sides(school, curtain, rest) {
    every lane in slips(curtain) {
      not (is_clear(school, lane) and keeps_sides(school, curtain, lane))
    }
  }

  // However narrow the gap, following a hint roughly is as good as laying it.
  claim every hint in hints {
    if is_clear(school, hint) and follows(curtain, hint) {
      result is some(rest) and (keeps_sides(school, hint, rest) or swaps_sides(school, hint, rest))
    }
  }

  // The curtain already has the fish on the sides that such a hint does, so it need only keep them.
  prove every hint in hints {
    if is_clear(school, hint) and follows(curtain, hint) {
      keeps_sides(school, hint, curtain) or swaps_sides(school, hint, curtain)
    }
  } by {
    following_a_hint_keeps_its_sides(school, curtain, hint)
  }

  if is_clear(school, curtain) { return curtain }
  lanes = slips(curtain).filter(lane => is_clear(school, lane))
  lanes.first_where(lane => crosses_none(school, curtain, lane))
    else hints.filter_map(hint => onto_hint(school, curtain, hint)).first()
    else lanes.min_by(
      lane => school.count(fish => lane.side_of(fish.at) != curtain.side_of(fish.at))
    )
}

spec fn fish_crossed(school: [Fish], from: Curtain, to: Curtain) -> Int {
  school.count(fish => to.side_of(fish.at) != from.side_of(fish.at))
}

spec fn keeps_sides(school: [Fish], from: Curtain, to: Curtain) -> Bool {
  every fish in school { to.side_of(fish.at) == from.side_of(fish.at) }
}

spec fn swaps_sides(school: [Fish], from: Curtain, to: Curtain) -> Bool {
  every fish in school { to.side_of(fish.at) != from.side_of(fish.at) }
}

// A curtain that's within 20 units of a hint from edge to edge has its floats that near, and has
// all the water that's further off on the same sides as the hint does, or else all on the other.
spec fn follows(curtain: Curtain, hint: Curtain) -> Bool {
  hint.comes_within(20, curtain.from) and hint.comes_within(20, curtain.to) and any is_same: Bool {
    every point: Point {
      hint.comes_within(20, point) or (curtain.side_of(point) == hint.side_of(point)) == is_same
    }
  }
}

// The places that a curtain can slip to, with the nearest first.
fn slips(curtain: Curtain) -> List<Curtain> {
  var shifts = List<Spot>()
  for near in -slip_steps..=slip_steps {
    for far in -slip_steps..=slip_steps { shifts.push(vec2(F64(near), F64(far)) * slip_step) }
  }

  shifts.sort_by(shift => shift.length_squared())
  shifts.filter_map(shift => with_ends_shifted(curtain, shift.x, shift.y))
}

fn with_ends_shifted(curtain: Curtain, near: F64, far: F64) -> Curtain? {
  (from, to) = (spot_of(curtain.from), spot_of(curtain.to))
  (enters, leaves) = crossing(from, direction_of(curtain))
  slope = (far - near) / max(leaves - enters, least_span)
  sideways = direction_of(curtain).perpendicular()
  shift = near - enters * slope
  curtain_through(from + sideways * shift, to + sideways * (shift + (to - from).length() * slope))
}

// A made school's gap may have room for nothing but its hint, which the steps of a slip would miss.
// The floats move straight onto the hint if rounding allows, and otherwise go to the hint's own.
fn onto_hint(school: [Fish], curtain: Curtain, hint: Curtain) -> Curtain? {
  // A hint is never given away to a curtain that has any fish on the wrong side.
  claim if result is some(lane) {
    is_clear(school, lane) and keeps_sides(school, curtain, lane)
  }

  claim if is_clear(school, hint) and follows(curtain, hint) { result is not none }

  proof following_a_hint_keeps_its_sides(school, curtain, hint)
  if not hint.comes_within(hint_reach, curtain.from) { return none }
  if not hint.comes_within(hint_reach, curtain.to) { return none }

  moved = curtain_through(foot_on(hint, curtain.from), foot_on(hint, curtain.to)) else hint
  [moved, hint, backward(hint)].first_where(
    lane => is_clear(school, lane) and crosses_none(school, curtain, lane)
  )
}

fn crosses_none(school: [Fish], from: Curtain, to: Curtain) -> Bool {
  claim result == keeps_sides(school, from, to)

  school.all(fish => to.side_of(fish.at) == from.side_of(fish.at))
}

proof fn following_a_hint_keeps_its_sides(school: [Fish], curtain: Curtain, hint: Curtain) {
  claim if is_clear(school, hint) and follows(curtain, hint) {
    is_clear(school, backward(hint))
      and swaps_sides(school, hint, backward(hint))
      and (keeps_sides(school, hint, curtain) or swaps_sides(school, hint, curtain))
  }

  if not is_clear(school, hint) { return }
  prove every fish in school { not hint.comes_within(20, fish.at) }
}

fn backward(curtain: Curtain) -> Curtain { Curtain { from: curtain.to, to: curtain.from } }

// The spot on a curtain's line that's nearest to this point.
fn foot_on(curtain: Curtain, point: Point) -> Spot {
  (start, direction) = (spot_of(curtain.from), direction_of(curtain))
  start + direction * direction.dot(spot_of(point) - start)
}

// Where Add lays a curtain: in a lane that's clear of the fish, and isn't already in use.
pub fn opening(school: [Fish], curtains: [Curtain]) -> Curtain? {
  claim if result is some(lane) { has_room(school, curtains, lane) }

  // No curtain is hidden under the new one.
  claim if result is some(lane) {
    every laid in curtains { laid.offset(lane.from) != 0 or laid.offset(lane.to) != 0 }
  }

  // It's none only if no lane has room, and it leans only if no upright one has.
  claim every lane in upright_lanes() {
    if has_room(school, curtains, lane) { result is some(chosen) and upright_lanes().has(chosen) }
  }

  claim every lane in leaning_lanes() {
    if has_room(school, curtains, lane) { result is not none }
  }

  first_free(upright_lanes(), school, curtains) else first_free(leaning_lanes(), school, curtains)
}

spec fn has_room(school: [Fish], curtains: [Curtain], lane: Curtain) -> Bool {
  is_clear(school, lane) and every laid in curtains {
    not laid.comes_within(30, lane.from) or not laid.comes_within(30, lane.to)
  }
}

fn first_free(lanes: [Curtain], school: [Fish], curtains: [Curtain]) -> Curtain? {
  lanes.first_where(lane => {
    is_in_use = curtains.any(it => it.comes_within(30, lane.from) and it.comes_within(30, lane.to))
    is_clear(school, lane) and not is_in_use
  })
}

// Those that are nearest the water's middle come first.
fn upright_lanes() -> List<Curtain> {
  List
    .filled_by(97, i => F64(20 + 10 * i))
    .filter_map(x => rounded(vec2(x, 180.0), vec2(x, 480.0)))
    .sorted_by(lane => (lane.from.x - water_width / 2).abs())
}

// These are the upright lanes, turned about the water's middle. Some lie flat.
fn leaning_lanes() -> List<Curtain> {
  middle = vec2(F64(water_width), F64(water_height)) / 2.0
  var lanes = List<Curtain>()
  for upright in upright_lanes() {
    (from, to) = (spot_of(upright.from) - middle, spot_of(upright.to) - middle)
    for degrees in 5..180 by 5 {
      angle = F64(degrees).to_radians()
      turn = vec2(angle.cos(), angle.sin())
      lanes.push(
        curtain_through(middle + from.rotate(turn), middle + to.rotate(turn)) else continue
      )
    }
  }

  lanes
}

// A curtain is held by one handle, and swings about the other, or else it's held by its bubbles.
pub type Grip = swing(pivot: Spot, handle: Spot) | slide(Curtain)

// Finds which curtain a press takes hold of, and how. Handles come first, and then the nearest.
pub fn grip_at(curtains: [Curtain], spot: Spot, reach: F64) -> (Size, Grip)? {
  var handles = List<(Size, Spot, Spot)>()
  for index, curtain in curtains {
    handles.push((index, spot_of(curtain.from), spot_of(curtain.to)))
    handles.push((index, spot_of(curtain.to), spot_of(curtain.from)))
  }

  (owner, pivot, handle) = try handles.min_by(((_, _, it)) => (it - spot).length())
  if (handle - spot).length() <= 1.5 * reach { return (owner, :swing(pivot, handle)) }

  nearest = try curtains.find_min_by(curtain => signed_distance(curtain, spot).abs())
  if signed_distance(curtains[nearest], spot).abs() > reach { return none }
  (nearest, :slide(curtains[nearest]))
}
