import ./helpers { fish_at }

// Lines fish up by their pair numbers, and gives the mates by their places in the line.
fn mates_among(pairs: [Int?]) -> List<(Int, Int)> {
  school = List.filled_by(pairs.size, i => fish_at(:bream, i, 100, pair: pairs[i]))
  mates_in(school).map(((a, b)) => (Int(a.at.x), Int(b.at.x)))
}

test "each pair is listed once, and single fish aren't each other's mates" {
  expect mates_among([0, none, 1, none, 0, 1, 2]) == [(0, 4), (2, 5)]
  expect mates_among([]).is_empty()
}

test "three fish with one number are all each other's mates" {
  expect mates_among([7, 7, 7]) == [(0, 1), (0, 2), (1, 2)]
}
