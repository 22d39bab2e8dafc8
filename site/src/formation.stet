// How a solved school lines up to swim off.
import vectors { vec2 }

import ./census { Compartment }
import ./curtain { water_height, water_width }
import ./fish { Fish }
import ./geometry { Spot, spot_of }
import ./outline { average }

const rank_gap = 47.0
const file_gap = 46.0

// `step` takes the fish to its place in its group. `heading` is 1 for right, and -1 for left.
pub data Departure { step: Spot, heading: Int }

// Each compartment's fish form a wedge, which points to the nearer side of the screen.
pub fn departure(compartments: [Compartment], fish: Fish, is_tall: Bool = false) -> Departure? {
  group = (try compartments.first_where(compartment => compartment.fish.has(fish))).fish
  middle = average(group.map(member => on_screen(member, is_tall)))
  width = if is_tall { water_height } else { water_width }
  heading = if middle.x < F64(width) / 2.0 { -1 } else { 1 }
  place = wedge(group.size)[try group.find(fish)]
  Departure {
    step: middle + vec2(place.x * F64(heading), place.y) - on_screen(fish, is_tall),
    heading,
  }
}

fn on_screen(fish: Fish, is_tall: Bool) -> Spot {
  spot = spot_of(fish.at)
  if is_tall { vec2(spot.y, spot.x) } else { spot }
}

// One fish leads, and each rank behind it has one more. The places are centered on the origin.
fn wedge(size: Size) -> List<Spot> {
  var places = List<Spot>(), rank = 0
  while places.size < size {
    abreast = min(rank + 1, size - places.size)
    for file in 0..abreast {
      places.push(vec2(-F64(rank) * rank_gap, (F64(file) - F64(abreast - 1) / 2.0) * file_gap))
    }

    rank += 1
  }

  middle = average(places)
  places.map(place => place - middle)
}
