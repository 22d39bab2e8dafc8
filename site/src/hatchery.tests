import ./census { take_census }

const hardest = Recipe { curtains: 5, fish: 30, head_counts: :equal, pairs: 5 }

test "a seed always hatches the same school, and another seed doesn't" {
  recipe = Recipe { curtains: 3, fish: 20 }
  expect hatch(recipe, 7) == hatch(recipe, 7)
  expect hatch(recipe, 7) != hatch(recipe, 8)
}

test "a school follows its recipe" {
  puzzle = hatch(hardest, each(0..20))
  expect puzzle.curtains_provided() == 5 and puzzle.head_counts == :equal
  expect take_census(puzzle.school, puzzle.solution).map(it => it.fish.size) == [3; 10]
  expect Kind.all.all(kind => puzzle.school.count(fish => fish.kind == kind) >= 6)
  expect puzzle.school.filter_map(fish => fish.pair).sorted() == [0, 0, 1, 1, 2, 2, 3, 3, 4, 4]
}

test "no fish overlaps another, or crowds a hidden curtain" {
  puzzle = hatch(Recipe { curtains: 5, fish: 36 }, each(0..20))
  for i, fish in puzzle.school {
    expect puzzle.school[..i].all(other => other.at.squared_distance(fish.at) >= 60 * 60)
    expect not puzzle.solution.any(curtain => curtain.comes_within(33, fish.at))
  }
}
