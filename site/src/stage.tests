import ./board { Board }
import ./fish { mates_in }
import ./geometry { spot_of }
import ./handling { curtain_through }

test "every wish hatches a mixed school that can be won" {
  set_time_limit(2m)
  wishes = Wishes {
    curtains: each(2, 3, 4, 5),
    wants_equal_counts: each(false, true),
    wants_mates: each(false, true),
  }

  for seed in 0..50 {
    puzzle = Stage.open_water(wishes, seed).puzzle()
    expect puzzle.curtains_provided() == wishes.curtains
    expect (puzzle.head_counts == :equal) == wishes.wants_equal_counts
    expect mates_in(puzzle.school).is_empty() != wishes.wants_mates
    expect not Board(puzzle).is_won() and Board.solved(puzzle).is_won()

    // A Puzzle's claims would allow a solution that no drag can lay.
    expect puzzle.solution.all(it => curtain_through(spot_of(it.from), spot_of(it.to)) == it)
  }
}
