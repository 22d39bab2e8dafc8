import ./conditions { is_parted, wins }
import ./curtain { Curtain }
import ./fish { is_clear }
import ./puzzle { Puzzle }

// A puzzle, and the curtains that the player has left in the water.
pub type Board { pub readonly puzzle: Puzzle, pub readonly curtains: List<Curtain> }
  claim every curtain in @curtains {
    every fish in @puzzle.school { not curtain.touches_fish_at(fish.at) }
  }
  claim @curtains.size <= @puzzle.curtains_provided()

pub fn Board.new(take puzzle: Puzzle) -> Board {
  claim result.curtains.is_empty() and identical(result.puzzle, puzzle)

  Board { puzzle, curtains: [] }
}

pub fn Board.curtains_left(self) -> Int {
  claim result >= 0 and result + @curtains.size == @puzzle.curtains_provided()

  @puzzle.curtains_provided() - @curtains.size
}

// Returns false if the curtain touches a fish, or if there are none left.
pub fn Board.lay(edit self, curtain: Curtain) -> Bool {
  claim result == (old @curtains_left() > 0 and is_clear(@puzzle.school, curtain))
  claim @curtains == if result { old @curtains + [curtain] } else { old @curtains }
  claim identical(@puzzle, old @puzzle)

  if @curtains_left() == 0 or not is_clear(@puzzle.school, curtain) { return false }
  @curtains.push(curtain)
  true
}

// Returns false if the curtain would touch a fish there.
pub fn Board.move(edit self, index: Size, curtain: Curtain) -> Bool {
  require index < @curtains.size
  claim result == is_clear(@puzzle.school, curtain)
  claim @curtains
    == if result { (old @curtains).with_item_at(index, curtain) } else { old @curtains }
  claim identical(@puzzle, old @puzzle)

  if not is_clear(@puzzle.school, curtain) { return false }
  @curtains[index] = curtain
  true
}

// The other curtains stay as they were, and this one can be laid again.
pub fn Board.remove(edit self, index: Size) {
  require index < @curtains.size
  claim @curtains == (old @curtains)[..index] + (old @curtains)[index + 1..]
  claim @curtains_left() == old @curtains_left() + 1
  claim identical(@puzzle, old @puzzle)

  _ = @curtains.remove(index)
}

pub fn Board.is_won(self) -> Bool {
  claim result == is_parted(@puzzle.school, @puzzle.head_counts, @curtains)

  wins(@puzzle.school, @puzzle.head_counts, @curtains)
}

// Lays the curtains in turn, and leaves out any that the board refuses.
pub fn Board.with_curtains(puzzle: Puzzle, curtains: [Curtain]) -> Board {
  claim identical(result.puzzle, puzzle)

  // Any arrangement that's allowed can be laid, and wins exactly when it meets the conditions.
  claim if is_allowed(puzzle, curtains) {
    result.curtains == curtains
      and result.is_won() == is_parted(puzzle.school, puzzle.head_counts, curtains)
  }

  var board = Board(puzzle)
  for curtain in curtains { _ = board.lay(curtain) }

  board
}

pub spec fn is_allowed(puzzle: Puzzle, curtains: [Curtain]) -> Bool {
  curtains.size <= puzzle.curtains_provided()
    and every curtain in curtains { is_clear(puzzle.school, curtain) }
}

// Every puzzle can be won by moves that the board accepts.
pub fn Board.solved(puzzle: Puzzle) -> Board {
  claim result.is_won() and identical(result.puzzle, puzzle)

  Board.with_curtains(puzzle, puzzle.solution)
}
