import ./conditions { HeadCounts, is_parted, wins }
import ./curtain { Curtain }
import ./fish { Fish, is_clear }

// A school to part. A Puzzle can't exist without a way to win it, and it provides at least as many
// curtains as that way takes.
pub type Puzzle {
  pub readonly school: List<Fish>,
  pub readonly head_counts: HeadCounts,
  pub readonly solution: List<Curtain>,
  provided: Size,
}
  claim is_parted(@school, @head_counts, @solution)
  claim every curtain in @solution { is_clear(@school, curtain) }
  claim @solution.size <= @provided

pub fn Puzzle.solved_by(
  school: [Fish],
  head_counts: HeadCounts,
  solution: [Curtain],
  provided: Size,
) -> Puzzle? {
  spec rests_on_no_fish = every curtain in solution { is_clear(school, curtain) }
  claim (result is not none)
    == (solution.size <= provided and rests_on_no_fish and is_parted(school, head_counts, solution))
  claim if result is some(puzzle) {
    puzzle.school == school
      and puzzle.head_counts == head_counts
      and puzzle.solution == solution
      and puzzle.curtains_provided() == provided
  }

  if solution.size > provided { return none }
  if not solution.all(curtain => is_clear(school, curtain)) { return none }
  if not wins(school, head_counts, solution) { return none }
  Puzzle { school, head_counts, solution, provided }
}

pub fn Puzzle.curtains_provided(self) -> Size { @provided }
