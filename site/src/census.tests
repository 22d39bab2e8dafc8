import ./helpers { fish_at, level, upright }

const school: List<Fish> = [
  fish_at(:snapper, 100, 100),
  fish_at(:wrasse, 800, 100),
  fish_at(:snapper, 200, 150),
  fish_at(:bream, 800, 500),
]

test "with no curtains, the whole school is in one mixed compartment" {
  [water] = take_census(school, []) else panic("there should be one compartment")
  expect water.fish == school and water.is_mixed()
  expect Kind.all.map(kind => water.count_of(kind)) == [2, 1, 1]
}

test "crossing curtains make more compartments, and an empty one isn't listed" {
  halves = take_census(school, [upright(500)])
  expect halves.map(half => (half.fish.size, half.is_mixed())) == [(2, false), (2, true)]
  quarters = take_census(school, [upright(500), level(300)])
  expect quarters.map(quarter => quarter.fish.size) == [2, 1, 1]
}

test "a curtain on top of another changes nothing" {
  expect take_census(school, [upright(500), upright(500)]).size == 2
}

expect take_census([], [upright(500)]).is_empty()
