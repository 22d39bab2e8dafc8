// Makes puzzles backward: it lays hidden curtains first, and then stocks each compartment with one
// kind of fish. Nothing here has to be trusted, since `Puzzle.solved_by` has the last word.
import random { Rng }

import ./conditions { HeadCounts, are_divided, has_equal_groups, has_kinds_apart, wins }
import ./curtain { Curtain, Point }
import ./fish { Fish, Kind, is_clear }
import ./puzzle { Puzzle }
import ./scatter

const groups_per_curtain = 2
const deal_tries = 16
const neighborhood = 240
const near_miss_tries = 150
const near_miss_reach = 130

pub data Recipe { curtains: Size, fish: Size, head_counts: HeadCounts = :free, pairs: Size = 0 }

// The same recipe and seed always give the same puzzle.
pub fn hatch(recipe: Recipe, seed: Int) -> Puzzle {
  var rng = random.new(seed)
  for _ in 0..10_000 {
    if try_hatching(edit rng, recipe) is some(puzzle) { return puzzle }
  }

  panic("no school fits this recipe")
}

fn try_hatching(edit rng: Rng, recipe: Recipe) -> Puzzle? {
  solution = scatter.even_curtains(edit rng, recipe.curtains)
  group_count = groups_per_curtain * recipe.curtains
  groups = try match recipe.head_counts {
    :free => scatter.free_groups(edit rng, solution, recipe.fish)
    :equal => scatter.equal_groups(edit rng, solution, group_count, recipe.fish / group_count)
  }

  if groups.size < group_count { return none }
  deals = List.filled_by(deal_tries, _ => stock(edit rng, groups))
  var school = copy try deals.min_by(deal => like_neighbors(deal))
  if not is_worth_playing(recipe, school, solution) { return none }

  // An extra condition has to matter, so there must be a way to part the kinds that breaks it.
  if recipe.head_counts == :equal or recipe.pairs > 0 {
    near_miss = try find_near_miss(edit rng, school, solution)
    if recipe.head_counts == :equal and has_equal_groups(school, near_miss) { return none }
    if not pair_up(edit school, recipe.pairs, solution, near_miss) { return none }
  }

  Puzzle.solved_by(school, recipe.head_counts, solution, solution.size)
}

// Deals out the kinds in turn, so that each has about as many groups as the others.
fn stock(edit rng: Rng, groups: [List<Point>]) -> List<Fish> {
  var kinds = List.filled_by(groups.size, i => Kind.all[i % Kind.all.size])
  rng.shuffle(edit kinds)
  var school = List<Fish>()
  for i, group in groups { school.append(group.map(at => Fish { kind: kinds[i], at })) }

  school
}

// The fewer fish are near one of their own kind, the more jumbled the school looks.
fn like_neighbors(school: [Fish]) -> Int {
  school.sum(
    a => school.count(
      b => a.kind == b.kind and a.at.squared_distance(b.at) < neighborhood * neighborhood
    )
  )
}

// The school should have no rare kind, and need all of its hidden curtains.
fn is_worth_playing(recipe: Recipe, school: [Fish], solution: [Curtain]) -> Bool {
  common_kinds = Kind.all.count(kind => school.count(fish => fish.kind == kind) * 5 >= school.size)
  common_kinds == min(recipe.curtains + 1, Kind.all.size)
    and not solution.any(
      spare => wins(school, recipe.head_counts, solution.filter(it => it != spare))
    )
}

// Looks for another way to part the kinds, which breaks up one of the solution's groups.
fn find_near_miss(edit rng: Rng, school: [Fish], solution: [Curtain]) -> List<Curtain>? {
  for attempt in 0..near_miss_tries {
    moved = attempt % solution.size
    var curtains = solution.list()
    curtains[moved] = scatter.jiggled(edit rng, solution[moved], near_miss_reach) else continue
    if not is_clear(school, curtains[moved]) or not has_kinds_apart(school, curtains) { continue }
    if couples(school, solution).any(((a, b)) => are_divided(curtains, school[a], school[b])) {
      return curtains
    }
  }

  none
}

// Lists every two fish that share a compartment, with the closest first.
fn couples(school: [Fish], solution: [Curtain]) -> List<(Int, Int)> {
  var found = List<(Int, Int)>()
  for a in 0..school.size {
    for b in 0..a {
      if not are_divided(solution, school[a], school[b]) { found.push((a, b)) }
    }
  }

  found.sorted_by(((a, b)) => school[a].at.squared_distance(school[b].at))
}

// The first pair is one that the near miss divides. Returns false if there are too few couples.
fn pair_up(edit school: List<Fish>, count: Int, solution: [Curtain], near_miss: [Curtain]) -> Bool {
  candidates = couples(school, solution)
  for pair in 0..count {
    (one, other) = candidates.first_where(((a, b)) => {
      are_single = school[a].pair is none and school[b].pair is none
      are_single and (pair > 0 or are_divided(near_miss, school[a], school[b]))
    }) else return false

    school[one].pair = pair
    school[other].pair = pair
  }

  true
}
