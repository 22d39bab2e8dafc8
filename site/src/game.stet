// The round that's being played.
import ./board { Board }
import ./rounds { Round }

pub var round = Round.jetty
pub var board = Board(Round.jetty.puzzle())

pub fn start(next: Round) {
  @round = next
  @board = Board(next.puzzle())
}
