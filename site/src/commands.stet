// What the buttons do. Each first empties the hand, so that the board never changes under a curtain
// that's being held.
import ./game
import ./hand
import ./rounds { Round }

pub type Command = remove | undo | redo | clear

pub fn is_available(command: Command) -> Bool {
  not game.is_won and match command {
    :remove => hand.selected is not none
    :undo => game.history.can_undo()
    :redo => game.history.can_redo()
    :clear => not game.board.curtains.is_empty()
  }
}

pub fn run(command: Command) {
  hand.cancel()
  if not is_available(command) { return }

  match command {
    :remove => if hand.selected is some(slot) { game.remove(slot) }
    :undo => game.go_back()
    :redo => game.go_forward()
    :clear => game.clear()
  }
}

pub fn go_to(round: Round) {
  hand.cancel()
  game.start(round)
}
