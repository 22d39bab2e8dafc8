import ./census { sides_of, take_census }
import ./curtain { Point }
import ./rounds { Round }

fn edges(corners: [Spot]) -> List<(Spot, Spot)> {
  List.filled_by(corners.size, i => (corners[i], corners[(i + 1) % corners.size]))
}

fn area(corners: [Spot]) -> F64 { edges(corners).sum(((a, b)) => a.cross(b)) / 2.0 }

fn encloses(corners: [Spot], spot: Spot) -> Bool {
  corners.size >= 3 and edges(corners).all(((a, b)) => (b - a).cross(spot - a) > -0.000001)
}

test "the outlines together are as large as the water" (a: Curtain, b: Curtain, c: Curtain) {
  areas = List.filled_by(8, n => area(outline([a, b, c], [n % 2 == 0, n % 4 < 2, n < 4])))
  expect areas.sum().is_near(660_000.0, 0.001)
}

test "a point is inside the outline of its own compartment" (
  curtains: List<Curtain>,
  point: Point,
) {
  clear = curtains.filter(curtain => curtain.offset(point) != 0)
  expect encloses(outline(clear, sides_of(clear, point)), spot_of(point))
}

test "in each solved round, a tag is in its compartment and off the fish" {
  puzzle = Round.all[each(0..12)].puzzle()
  for compartment in take_census(puzzle.school, puzzle.solution) {
    spot = tag_spot(puzzle.solution, compartment)
    expect encloses(outline(puzzle.solution, compartment.sides), spot)
    expect puzzle.school.all(fish => (spot_of(fish.at) - spot).length() > 35.0)
  }
}
