// What the buttons and keys do.
import vectors { vec2 }
import widgets/shortcuts

import ./advice { next_hint }
import ./design { Design }
import ./draft { Supply }
import ./fish { Kind }
import ./game
import ./hand
import ./maker
import ./play
import ./progress
import ./screen
import ./stage { Stage, Wishes, schools_in_open_water }
import ./tools { Tool }

pub type Command =
  | add
  | remove
  | undo
  | redo
  | clear
  | slide(x: Int, y: Int)
  | turn(Int)
  | put_back
  | hint
  | switch_head_counts
  | provide(Supply?)
  | choose(Tool)
  | add_fish(Kind)
  | pair

pub const keys: List<shortcuts.Command<Command>> = [
  shortcuts.Command { id: :add, label: "Add a curtain", keys: "n" },
  shortcuts.Command { id: :slide(-1, 0), label: "Slide it left", keys: "left" },
  shortcuts.Command { id: :slide(1, 0), label: "Slide it right", keys: "right" },
  shortcuts.Command { id: :slide(0, -1), label: "Slide it up", keys: "up" },
  shortcuts.Command { id: :slide(0, 1), label: "Slide it down", keys: "down" },
  shortcuts.Command { id: :turn(-1), label: "Turn it counterclockwise", keys: "q" },
  shortcuts.Command { id: :turn(1), label: "Turn it clockwise", keys: "e" },
  shortcuts.Command { id: :put_back, label: "Cancel the move", keys: "escape" },
  shortcuts.Command { id: :remove, label: "Remove it", keys: "delete" },
  shortcuts.Command { id: :remove, label: "Or remove it with", keys: "backspace" },
  shortcuts.Command { id: :undo, label: "Undo", keys: "mod+z" },
  shortcuts.Command { id: :redo, label: "Redo", keys: "mod+shift+z" },
  shortcuts.Command { id: :hint, label: "Show a hint", keys: "h" },
]

pub const making_keys: List<shortcuts.Command<Command>> = [
  shortcuts.Command { id: :add_fish(:snapper), label: "Add a snapper", keys: "s" },
  shortcuts.Command { id: :add_fish(:wrasse), label: "Add a wrasse", keys: "w" },
  shortcuts.Command { id: :add_fish(:bream), label: "Add a bream", keys: "b" },
  shortcuts.Command { id: :pair, label: "Pick it to pair or unpair", keys: "p" },
]

pub live keys_in_use = if game.is_making { keys + making_keys } else { keys }

var last_command: Command? = none

pub fn is_available(command: Command) -> Bool {
  if game.is_won { return false }

  match command {
    :add => game.has_curtains_left
    :remove | :slide(_, _) => hand.selected_curtain is not none or hand.selected_fish is not none
    :turn(_) => hand.selected_curtain is not none
    :pair => hand.selected_fish is not none
    :put_back => hand.is_holding
    :hint => not game.is_making and next_hint(play.board, play.hints) is not none
    :undo => game.can_undo
    :redo => game.can_redo
    :clear => game.can_clear
    :switch_head_counts | :provide(_) | :choose(_) | :add_fish(_) => game.is_making
  }
}

pub fn run(command: Command) {
  if @last_command != command { hand.end_run() }
  @last_command = command

  // What settles back where it was makes no step, and then Undo's work is already done.
  if command == :undo and hand.is_nudging {
    before = (game.school, game.curtains)
    hand.empty()
    if (game.school, game.curtains) == before { return }
  }

  // The school must never change under what's being held.
  if command is :add | :remove | :undo | :redo | :clear | :switch_head_counts | :provide(_) {
    hand.empty()
  }

  // A hint goes by the board, which a curtain that the keys hold may be about to win.
  if command == :hint and hand.held_curtain is not none { hand.finish_nudging() }
  if not is_available(command) { return }

  match command {
    :add => {
      if game.is_making { hand.take_tool(:curtain) }
      hand.add_curtain()
    }
    :slide(x, y) => slide(F64(x), F64(y))
    :turn(way) => turn(F64(way))
    :put_back => hand.cancel()
    :remove if hand.selected_fish is some(index) => maker.remove_fish(index)
    :remove => if hand.selected_curtain is some(slot) { game.apply(:remove_curtain(slot)) }
    :hint => play.show_hint()
    :undo => game.apply(:undo)
    :redo => game.apply(:redo)
    :clear => game.apply(:clear)
    :switch_head_counts => maker.switch_head_counts()
    :provide(supply) => maker.provide(supply)
    :choose(tool) => hand.take_tool(tool)
    :add_fish(kind) => {
      hand.take_tool(:fish(kind))
      hand.add_fish(kind)
    }
    :pair => {
      hand.take_tool(:pair)
      hand.pick_for_pairing()
    }
  }
}

// The keys go by the screen, where the water may have x and y swapped.
fn slide(right: F64, down: F64) {
  hand.nudge(if screen.is_tall { vec2(down, right) } else { vec2(right, down) }, 0.0)
}

// That swap is a mirror, so it reverses a turn too.
fn turn(clockwise: F64) {
  hand.nudge(vec2(0.0, 0.0), if screen.is_tall { -clockwise } else { clockwise })
}

pub fn go_to(next: Stage) {
  hand.start_afresh()
  game.start(next)
}

pub fn go_to_draft() {
  hand.start_afresh()
  game.start_making()
}

pub fn forget(design: Design) {
  if game.playing == :made(design) { go_to(progress.first_unsolved) }
  progress.forget(design)
}

pub fn find_school(wishes: Wishes) {
  go_to(:open_water(wishes, 1 + Random.below(schools_in_open_water)))
}
