// The school that's being played, with its curtains and hints.
import ./advice { next_hint }
import ./board { Board }
import ./curtain { Curtain }
import ./logbook { Attempt }
import ./mode { Change, Scene }
import ./progress
import ./shelf
import ./stage { Stage }
import ./undoable { Undoable }

// These don't follow the bookmark, so each tab can play a round of its own.
pub var stage = progress.bookmark.stage
var undoable = Undoable(progress.bookmark.attempt_at(@stage).board())
pub live board = @undoable.value
pub var hints = saved_hints()

pub live scene = Scene {
  school: @board.puzzle.school,
  head_counts: @board.puzzle.head_counts,
  curtains: @board.curtains,
  curtain_limit: @board.puzzle.curtains_provided(),
  solution: @board.puzzle.solution,
  is_won: @board.is_won(),
  can_clear: not @board.curtains.is_empty(),
  can_undo: @undoable.can_undo(),
  can_redo: @undoable.can_redo(),
}

// A school that was left unfinished is taken up where it was left.
pub fn take_up(next: Stage) {
  @stage = next
  @undoable = Undoable(progress.turn_to(next).board())
  @hints = saved_hints()
}

pub fn apply(change: Change) {
  has_changed = match change {
    :put_curtain(slot, curtain) => @undoable.change(it => {
      _ = if slot < it.curtains.size { it.move(slot, curtain) } else { it.lay(curtain) }
    })
    :remove_curtain(slot) => @undoable.change(it => if slot < it.curtains.size { it.remove(slot) })
    :clear => @undoable.change(it => it = Board(it.puzzle))
    :undo => @undoable.go_back()
    :redo => @undoable.go_forward()
  }

  if has_changed { save() }
}

pub fn show_hint() {
  if next_hint(@board, @hints) is some(hint) { @hints.push(hint) }
  save()
}

fn saved_hints() -> List<Curtain> {
  progress.bookmark.attempt_at(@stage).hints.filter(hint => @board.puzzle.solution.has(hint))
}

fn save() {
  // A hint that was shown in another tab counts here too.
  progress.catch_up()
  @hints += saved_hints().filter(hint => not @hints.has(hint))

  if @stage is :made(design) { shelf.keep_listed(design) }
  if @scene.is_won {
    progress.record_win(@stage, not @hints.is_empty())
  } else {
    progress.keep(Attempt { stage: @stage, curtains: @board.curtains, hints: @hints })
  }
}
