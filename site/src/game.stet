// The round that's being played.
import ./board { Board }
import ./curtain { Curtain }
import ./handling { settled }
import ./rounds { Round }

pub var round = Round.jetty
pub var board = Board(Round.jetty.puzzle())

pub live school = @board.puzzle.school
pub live is_won = @board.is_won()

pub fn start(next: Round) {
  @round = next
  @board = Board(next.puzzle())
}

// Moves the curtain in this slot, or lays a new one if the slot is past the last. Returns false if
// there's nowhere nearby for it to rest.
pub fn put(slot: Size, curtain: Curtain) -> Bool {
  rest = settled(@school, curtain) else return false
  if slot < @board.curtains.size { @board.move(slot, rest) } else { @board.lay(rest) }
}

pub fn remove(slot: Size) {
  if slot < @board.curtains.size { @board.remove(slot) }
}
