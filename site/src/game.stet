// The school that's in the water, which is the one that's being played or else the draft.
import storage
import extra/undo

import ./advice { next_hint }
import ./board { Board }
import ./curtain { Curtain }
import ./design { Design }
import ./draft { max_curtains }
import ./logbook { Attempt, Bookmark, Logbook }
import ./maker
import ./rounds { Round }
import ./shelf
import ./slip { settled }
import ./stage { Stage }

live saved_logbook = storage.slot("logbook", Logbook {})
live bookmark = storage.slot("bookmark", Bookmark {})

// These don't follow the bookmark, so each tab can play a round of its own.
pub var stage = @bookmark.value.stage
pub var board = @bookmark.value.attempt_at(@stage).board()
pub var hints = saved_hints()
var history = undo.History<Board>.new(max_steps: 200)

// While this is true, the stage and its board wait out of sight.
pub var is_making = @bookmark.value.is_making

pub live logbook = @saved_logbook.value
pub live unfinished = @bookmark.value.unfinished()

pub live first_unsolved =
  Stage.round(Round.all.first_where(round => not @logbook.solved.has(round)) else :jetty)

pub live playing: Stage? = if @is_making { none } else { @stage }
pub live school = if @is_making { maker.draft.school } else { @board.puzzle.school }
pub live head_counts = if @is_making { maker.draft.head_counts } else { @board.puzzle.head_counts }
pub live curtains = if @is_making { maker.draft.curtains } else { @board.curtains }
pub live provided = if @is_making { max_curtains } else { @board.puzzle.curtains_provided() }
pub live has_curtains_left = @curtains.size < @provided
pub live is_won = not @is_making and @board.is_won()
pub live can_undo = if @is_making { maker.history.can_undo() } else { @history.can_undo() }
pub live can_redo = if @is_making { maker.history.can_redo() } else { @history.can_redo() }

// A draft has no hints yet.
live solution: List<Curtain> = if @is_making { [] } else { @board.puzzle.solution }

// A school that was left unfinished is taken up where it was left.
pub fn start(next: Stage) {
  @is_making = false
  @stage = next
  @board = @bookmark.change(it => it.turn_to(next)).board()
  @hints = saved_hints()
  @history.clear()
}

pub fn start_making() {
  @is_making = true
  maker.take_up()
  bookmark_the_draft()
}

pub fn bookmark_the_draft() { @bookmark.change(it => it.is_making = true) }

pub fn forget(design: Design) {
  (forgotten, instead) = (Stage.made(design), copy @first_unsolved)
  @bookmark.change(it => it.forget(forgotten, instead))
  shelf.forget(design)
}

fn saved_hints() -> List<Curtain> {
  @bookmark.value.attempt_at(@stage).hints.filter(hint => @board.puzzle.solution.has(hint))
}

// Moves the curtain in this slot, or lays a new one if the slot is past the last. Returns false if
// there's nowhere nearby for it to rest.
pub fn put(slot: Size, curtain: Curtain) -> Bool {
  rest = settled(@school, curtain, @solution) else return false
  if @is_making { return maker.put_curtain(slot, rest) }
  var next = @board
  is_accepted = if slot < next.curtains.size { next.move(slot, rest) } else { next.lay(rest) }
  change_to(next)
  is_accepted
}

pub fn remove(slot: Size) {
  if @is_making { return maker.remove_curtain(slot) }
  var next = @board
  if slot < next.curtains.size { next.remove(slot) }
  change_to(next)
}

pub fn clear() {
  if @is_making { maker.start_over() } else { change_to(Board(@board.puzzle)) }
}

fn change_to(take next: Board) {
  if next == @board { return }
  @history.record(@board)
  @board = next
  save()
}

pub fn go_back() {
  if @is_making { return maker.go_back() }
  if @history.undo(edit @board) { save() }
}

pub fn go_forward() {
  if @is_making { return maker.go_forward() }
  if @history.redo(edit @board) { save() }
}

pub fn show_hint() {
  if next_hint(@board, @hints) is some(hint) { @hints.push(hint) }
  save()
}

fn save() {
  // A hint that was shown in another tab counts here too.
  @bookmark.read_again()
  @hints += saved_hints().filter(hint => not @hints.has(hint))

  if @stage is :made(design) { shelf.keep_listed(design) }
  attempt = Attempt { stage: @stage, curtains: @board.curtains, hints: @hints }
  if not @is_won { return @bookmark.change(it => it.keep(attempt)) }

  used_hints = not @hints.is_empty()
  if @stage is :round(round) { @saved_logbook.change(it => it.record(round, used_hints)) }
  if @stage is :made(design) { shelf.record(design, used_hints) }
  @bookmark.change(it => it.finish(attempt.stage))
}
