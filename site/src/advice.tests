import ./helpers { line, upright }
import ./rounds { Round }

fn played(round: Round, curtains: [Curtain]) -> Board {
  var board = Board(round.puzzle())
  for curtain in curtains { expect board.lay(curtain) }

  board
}

test "a hint passes over a curtain that's been found, even backward" {
  solution = Round.sand_flats.puzzle().solution
  board = played(:sand_flats, [Curtain { from: solution[0].to, to: solution[0].from }])
  expect next_hint(board, []) == solution[1]
  expect next_hint(board, [solution[1]]) is none
}

test "the diver names what's still wrong" {
  expect advice(played(:cove, [upright(654)]), []).contains("two mates")
  expect advice(played(:pools, [line(423, 188, 627, 518), line(73, 420, 900, 300)]), [])
    .contains("same size")
  expect advice(played(:sand_flats, [upright(470)]), []).contains("Lay another")
  expect advice(played(:jetty, [upright(500)]), []).contains("Slide a curtain")
}
