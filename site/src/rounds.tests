import ./board { Board }

test "each round starts mixed, and can be won with the curtains that it provides" {
  for round in Round.all {
    puzzle = round.puzzle()
    expect puzzle.curtains_provided() == round.curtains and puzzle.school.size == round.fish
    expect puzzle.head_counts == round.head_counts
    expect puzzle.school.count(fish => fish.pair is not none) == 2 * round.pairs
    expect not Board(puzzle).is_won() and Board.solved(puzzle).is_won()
  }
}

expect Round.jetty.next() == Round.sand_flats and Round.drop_off.next() is none
