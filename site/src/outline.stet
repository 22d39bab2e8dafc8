// The shape of a compartment, for drawing. Counting never depends on it.
import vectors { vec2 }

import ./census { Compartment }
import ./curtain { Curtain, fish_radius, water_height, water_width }
import ./fish { Fish, mates_in }
import ./geometry { Spot, signed_distance, spot_of }

const width = F64(water_width)
const height = F64(water_height)

// A tag that has this much room is as well placed as it can be.
const ample_room = 48.0

pub fn outline(curtains: [Curtain], sides: [Bool]) -> List<Spot> {
  var corners: List<Spot> = [
    vec2(0.0, 0.0),
    vec2(width, 0.0),
    vec2(width, height),
    vec2(0.0, height),
  ]
  for i, curtain in curtains { corners = cut(corners, curtain, sides[i]) }

  corners
}

// Keeps the part of a convex shape that's on one side of the curtain.
fn cut(corners: [Spot], curtain: Curtain, side: Bool) -> List<Spot> {
  var kept = List<Spot>()
  for i, corner in corners {
    next = corners[(i + 1) % corners.size]
    (here, there) = (signed_distance(curtain, corner), signed_distance(curtain, next))
    if (here > 0.0) == side { kept.push(corner) }
    if (here > 0.0) != (there > 0.0) { kept.push(corner.mix(next, here / (here - there))) }
  }

  kept
}

pub fn average(spots: [Spot]) -> Spot {
  vec2(spots.sum(spot => spot.x), spots.sum(spot => spot.y)) / F64(spots.size)
}

// Where a compartment's tag goes: near its middle, but off its edges, the fish and their hearts.
// `arm` goes from the tag's middle to the middle of one of its round ends.
pub fn tag_spot(school: [Fish], curtains: [Curtain], compartment: Compartment, arm: Spot) -> Spot {
  corners = outline(curtains, compartment.sides)
  middle = average(corners)
  hearts = mates_in(school).map(((a, b)) => spot_of(a.at).mix(spot_of(b.at), 0.5))
  obstacles = school.map(fish => spot_of(fish.at)) + hearts
  var spots: List<Spot> = [middle]
  for share in [0.15, 0.3, 0.45, 0.6, 0.75] {
    for i, corner in corners {
      for rim in [corner, corner.mix(corners[(i + 1) % corners.size], 0.5)] {
        spots.push(middle.mix(rim, share))
      }
    }
  }

  // Each end needs half as much room as the middle.
  best = spots.max_by(spot => {
    at_ends = min(room(curtains, obstacles, spot - arm), room(curtains, obstacles, spot + arm))
    min(room(curtains, obstacles, spot), 2.0 * at_ends)
  })

  best else middle
}

fn room(curtains: [Curtain], obstacles: [Spot], spot: Spot) -> F64 {
  var least = ample_room
  for edge in [spot.x, spot.y, width - spot.x, height - spot.y] { least = min(least, edge) }
  for curtain in curtains { least = min(least, signed_distance(curtain, spot).abs()) }
  for obstacle in obstacles {
    least = min(least, (obstacle - spot).length() - F64(fish_radius))
  }

  least
}
