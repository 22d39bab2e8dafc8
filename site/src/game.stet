// The round that's being played.
import extra/undo

import ./advice { next_hint }
import ./board { Board }
import ./curtain { Curtain }
import ./handling { settled }
import ./stage { Stage }

pub var stage = Stage.round(:jetty)
pub var board = Board(@stage.puzzle())
pub var hints: List<Curtain> = []
pub var history = undo.History<Board>.new(max_steps: 200)

pub live school = @board.puzzle.school
pub live is_won = @board.is_won()

pub fn start(next: Stage) {
  @stage = next
  @board = Board(next.puzzle())
  @hints = []
  @history.clear()
}

// Moves the curtain in this slot, or lays a new one if the slot is past the last. Returns false if
// there's nowhere nearby for it to rest.
pub fn put(slot: Size, curtain: Curtain) -> Bool {
  rest = settled(@school, curtain) else return false
  var next = @board
  is_accepted = if slot < next.curtains.size { next.move(slot, rest) } else { next.lay(rest) }
  change_to(next)
  is_accepted
}

pub fn remove(slot: Size) {
  var next = @board
  if slot < next.curtains.size { next.remove(slot) }
  change_to(next)
}

pub fn clear() { change_to(Board(@board.puzzle)) }

fn change_to(take next: Board) {
  if next == @board { return }
  @history.record(@board)
  @board = next
}

pub fn go_back() { @history.undo(edit @board) }

pub fn go_forward() { @history.redo(edit @board) }

pub fn show_hint() {
  if next_hint(@board, @hints) is some(hint) { @hints.push(hint) }
}
