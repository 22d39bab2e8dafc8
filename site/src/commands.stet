// What the buttons and keys do.
import vectors { vec2 }
import widgets/shortcuts

import ./advice { next_hint }
import ./design { Design }
import ./draft { Supply }
import ./fish { Kind }
import ./game
import ./hand
import ./maker
import ./net
import ./play
import ./progress
import ./screen
import ./stage { Stage, Wishes, schools_in_open_water }

const slide_step = 8.0
const fish_step = 10.0
const turn_degrees = 1.5

pub type Command =
  | add
  | remove
  | undo
  | redo
  | clear
  | slide(x: Int, y: Int)
  | turn(Int)
  | put_back
  | hint
  | switch_head_counts
  | provide(Supply?)
  | choose(net.Tool)
  | add_fish(Kind)
  | pair

pub const keys: List<shortcuts.Command<Command>> = [
  shortcuts.Command { id: :add, label: "Add a curtain", keys: "n" },
  shortcuts.Command { id: :slide(-1, 0), label: "Slide it left", keys: "left" },
  shortcuts.Command { id: :slide(1, 0), label: "Slide it right", keys: "right" },
  shortcuts.Command { id: :slide(0, -1), label: "Slide it up", keys: "up" },
  shortcuts.Command { id: :slide(0, 1), label: "Slide it down", keys: "down" },
  shortcuts.Command { id: :turn(-1), label: "Turn it counterclockwise", keys: "q" },
  shortcuts.Command { id: :turn(1), label: "Turn it clockwise", keys: "e" },
  shortcuts.Command { id: :put_back, label: "Cancel the move", keys: "escape" },
  shortcuts.Command { id: :remove, label: "Remove it", keys: "delete" },
  shortcuts.Command { id: :remove, label: "Or remove it with", keys: "backspace" },
  shortcuts.Command { id: :undo, label: "Undo", keys: "mod+z" },
  shortcuts.Command { id: :redo, label: "Redo", keys: "mod+shift+z" },
  shortcuts.Command { id: :hint, label: "Show a hint", keys: "h" },
]

pub const making_keys: List<shortcuts.Command<Command>> = [
  shortcuts.Command { id: :add_fish(:snapper), label: "Add a snapper", keys: "s" },
  shortcuts.Command { id: :add_fish(:wrasse), label: "Add a wrasse", keys: "w" },
  shortcuts.Command { id: :add_fish(:bream), label: "Add a bream", keys: "b" },
  shortcuts.Command { id: :pair, label: "Pick it to pair or unpair", keys: "p" },
]

pub live keys_in_use = if game.is_making { keys + making_keys } else { keys }

var last_command: Command? = none

pub fn is_available(command: Command) -> Bool {
  if game.is_won { return false }

  match command {
    :add => game.has_curtains_left
    :remove | :slide(_, _) => hand.selected is not none or net.selected is not none
    :turn(_) => hand.selected is not none
    :pair => net.selected is not none
    :put_back => hand.is_holding or net.is_holding
    :hint => not game.is_making and next_hint(play.board, play.hints) is not none
    :undo => game.can_undo
    :redo => game.can_redo
    :clear => game.can_clear
    :switch_head_counts | :provide(_) | :choose(_) | :add_fish(_) => game.is_making
  }
}

pub fn run(command: Command) {
  if @last_command != command { hand.end_run() }
  @last_command = command

  // A curtain that settles back where it was makes no step, and then Undo's work is already done.
  if command == :undo and (hand.is_nudging or net.is_nudging) {
    before = (game.school, game.curtains)
    hand.empty()
    if (game.school, game.curtains) == before { return }
  }

  // The board must never change under a curtain that's being held.
  if command is :add | :remove | :undo | :redo | :clear | :switch_head_counts | :provide(_) {
    hand.empty()
  }

  // A hint goes by the board, which the keys may have just won.
  if command == :hint { hand.finish_nudging() }
  if not is_available(command) { return }

  match command {
    :add => {
      if game.is_making { net.choose(:curtain) }
      hand.add()
    }
    :slide(x, y) => slide(F64(x), F64(y))
    :turn(way) => turn(F64(way))
    :put_back => {
      hand.cancel()
      net.cancel()
    }
    :remove if net.selected is some(index) => maker.remove_fish(index)
    :remove => if hand.selected is some(slot) { game.apply(:remove_curtain(slot)) }
    :hint => play.show_hint()
    :undo => game.apply(:undo)
    :redo => game.apply(:redo)
    :clear => game.apply(:clear)
    :switch_head_counts => maker.switch_head_counts()
    :provide(supply) => maker.provide(supply)
    :choose(tool) => net.choose(tool)
    :add_fish(kind) => {
      net.choose(:fish(kind))
      net.add(kind)
    }
    :pair => {
      net.choose(:pair)
      net.pick_for_pairing()
    }
  }
}

// The keys go by the screen, where the water may have x and y swapped.
fn slide(right: F64, down: F64) {
  way = if screen.is_tall { vec2(down, right) } else { vec2(right, down) }
  if net.selected is none { hand.nudge(way * slide_step, 0.0) } else { net.nudge(way * fish_step) }
}

// That swap is a mirror, so it reverses a turn too.
fn turn(clockwise: F64) {
  way = if screen.is_tall { -clockwise } else { clockwise }
  hand.nudge(vec2(0.0, 0.0), way * turn_degrees)
}

pub fn go_to(next: Stage) {
  hand.empty()
  hand.end_run()
  game.start(next)
}

pub fn go_to_draft() {
  hand.empty()
  hand.end_run()
  game.start_making()
}

pub fn forget(design: Design) {
  if game.playing == :made(design) { go_to(progress.first_unsolved) }
  progress.forget(design)
}

pub fn find_school(wishes: Wishes) {
  go_to(:open_water(wishes, 1 + Random.below(schools_in_open_water)))
}
