import ./fish { Fish }
import ./helpers { fish_at, level, upright }

const school: List<Fish> = [
  fish_at(:snapper, 100, 100), fish_at(:wrasse, 500, 100), fish_at(:bream, 900, 100),
]

fn new_puzzle() -> Puzzle {
  Puzzle.solved_by(school, :free, [upright(300), upright(700)], 2) else panic("that does solve it")
}

test "there's no puzzle whose solution loses, rests on a fish or takes too many curtains" {
  expect Puzzle.solved_by(school, :free, [upright(300)], 2) is none
  expect Puzzle.solved_by(school, :free, [upright(300), upright(510)], 2) is none
  expect Puzzle.solved_by(school, :free, [upright(300), upright(700)], 1) is none
  expect Board.solved(new_puzzle()).is_won()
}

test "a curtain can't be laid on a fish, or moved onto one" {
  var board = Board(new_puzzle())
  expect not board.lay(upright(110))
  expect board.lay(upright(200))
  expect not board.move(0, level(100))
  expect board.curtains == [upright(200)]
}

test "the curtains run out, and one that's removed can be used again" {
  var board = Board(new_puzzle())
  expect board.lay(level(400))
  expect board.lay(upright(200))
  expect not board.lay(upright(800))
  expect not board.is_won()
  board.remove(0)
  expect board.lay(upright(800))
  expect board.is_won()
}
