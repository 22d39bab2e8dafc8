import ./census { take_census }
import ./helpers { fish_at, upright }

test "four fish make a diamond where they were, and each group heads for its nearer side" {
  corners = [
    fish_at(:bream, 100, 100), fish_at(:bream, 300, 100), fish_at(:bream, 100, 300),
    fish_at(:bream, 300, 300),
  ]
  loner = fish_at(:wrasse, 800, 100)
  compartments = take_census(corners.list() + [loner], [upright(500)])
  places =
    corners.filter_map(fish => departure(compartments, fish).map(it => spot_of(fish.at) + it.step))
  expect places == [vec2(153.0, 200.0), vec2(200.0, 177.0), vec2(200.0, 223.0), vec2(247.0, 200.0)]
  expect departure(compartments, loner) == Departure { step: vec2(0.0, 0.0), heading: 1 }
}

test "no two fish of a wedge overlap" {
  places = wedge(each(1..=20))
  for i, place in places {
    expect places[..i].all(other => (other - place).length() > 45.9)
  }
}
