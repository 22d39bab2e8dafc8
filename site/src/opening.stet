// Where Add lays a curtain.
import vectors { vec2 }

import ./curtain { Curtain, water_height, water_width }
import ./fish { Fish, is_clear }
import ./geometry { spot_of }
import ./handling { curtain_through, rounded }

// A lane is in use if a curtain comes this near both of its floats.
const elbow_room = 30

// The upright lanes are this far apart, and the outermost are this far from the water's sides.
const lane_spacing = 10
const side_margin = 20
const lane_count = (water_width - 2 * side_margin) / lane_spacing + 1

// Where an upright lane has its floats.
const upper_float = 180.0
const lower_float = 480.0

// The leaning lanes are this many degrees apart.
const lean_step = 5

// A lane that's clear of the fish, and isn't already in use.
pub fn opening(school: [Fish], curtains: [Curtain]) -> Curtain? {
  claim if result is some(lane) { has_room(school, curtains, lane) }

  // No curtain is hidden under the new one.
  claim if result is some(lane) {
    every laid in curtains { laid.offset(lane.from) != 0 or laid.offset(lane.to) != 0 }
  }

  // It's none only if no lane has room, and it leans only if no upright one has.
  claim every lane in upright_lanes() {
    if has_room(school, curtains, lane) { result is some(chosen) and upright_lanes().has(chosen) }
  }

  claim every lane in leaning_lanes() {
    if has_room(school, curtains, lane) { result is not none }
  }

  first_free(upright_lanes(), school, curtains) else first_free(leaning_lanes(), school, curtains)
}

// This spells out its own figure, so that a change to `elbow_room` can't loosen the claims.
spec fn has_room(school: [Fish], curtains: [Curtain], lane: Curtain) -> Bool {
  is_clear(school, lane) and every laid in curtains {
    not laid.comes_within(30, lane.from) or not laid.comes_within(30, lane.to)
  }
}

fn first_free(lanes: [Curtain], school: [Fish], curtains: [Curtain]) -> Curtain? {
  lanes.first_where(lane => {
    is_in_use = curtains.any(
      it => it.comes_within(elbow_room, lane.from) and it.comes_within(elbow_room, lane.to)
    )
    is_clear(school, lane) and not is_in_use
  })
}

// Those that are nearest the water's middle come first.
fn upright_lanes() -> List<Curtain> {
  List
    .filled_by(lane_count, i => F64(side_margin + lane_spacing * i))
    .filter_map(x => rounded(vec2(x, upper_float), vec2(x, lower_float)))
    .sorted_by(lane => (lane.from.x - water_width / 2).abs())
}

// These are the upright lanes, turned about the water's middle. Some lie flat.
fn leaning_lanes() -> List<Curtain> {
  middle = vec2(F64(water_width), F64(water_height)) / 2.0
  var lanes = List<Curtain>()
  for upright in upright_lanes() {
    (from, to) = (spot_of(upright.from) - middle, spot_of(upright.to) - middle)
    for degrees in lean_step..180 by lean_step {
      angle = F64(degrees).to_radians()
      turn = vec2(angle.cos(), angle.sin())
      lanes.push(
        curtain_through(middle + from.rotate(turn), middle + to.rotate(turn)) else continue
      )
    }
  }

  lanes
}
