// The round that's being played.
import storage
import extra/undo

import ./advice { next_hint }
import ./board { Board }
import ./curtain { Curtain }
import ./handling { settled }
import ./logbook { Attempt, Bookmark, Logbook }
import ./stage { Stage }

live saved_logbook = storage.slot("logbook", Logbook {})
live bookmark = storage.slot("bookmark", Bookmark {})

// These don't follow the bookmark, so each tab can play a round of its own.
pub var stage = @bookmark.value.stage
pub var board = @bookmark.value.attempt_at(@stage).board()
pub var hints = saved_hints()
pub var history = undo.History<Board>.new(max_steps: 200)

pub live logbook = @saved_logbook.value
pub live unfinished = @bookmark.value.unfinished()
pub live school = @board.puzzle.school
pub live is_won = @board.is_won()

// A school that was left unfinished is taken up where it was left.
pub fn start(next: Stage) {
  @stage = next
  @board = @bookmark.change(it => it.turn_to(next)).board()
  @hints = saved_hints()
  @history.clear()
}

fn saved_hints() -> List<Curtain> {
  @bookmark.value.attempt_at(@stage).hints.filter(hint => @board.puzzle.solution.has(hint))
}

// Moves the curtain in this slot, or lays a new one if the slot is past the last. Returns false if
// there's nowhere nearby for it to rest.
pub fn put(slot: Size, curtain: Curtain) -> Bool {
  rest = settled(@school, curtain) else return false
  var next = @board
  is_accepted = if slot < next.curtains.size { next.move(slot, rest) } else { next.lay(rest) }
  change_to(next)
  is_accepted
}

pub fn remove(slot: Size) {
  var next = @board
  if slot < next.curtains.size { next.remove(slot) }
  change_to(next)
}

pub fn clear() { change_to(Board(@board.puzzle)) }

fn change_to(take next: Board) {
  if next == @board { return }
  @history.record(@board)
  @board = next
  save()
}

pub fn go_back() {
  if @history.undo(edit @board) { save() }
}

pub fn go_forward() {
  if @history.redo(edit @board) { save() }
}

pub fn show_hint() {
  if next_hint(@board, @hints) is some(hint) { @hints.push(hint) }
  save()
}

fn save() {
  // A hint that was shown in another tab counts here too.
  @bookmark.read_again()
  @hints += saved_hints().filter(hint => not @hints.has(hint))

  attempt = Attempt { stage: @stage, curtains: @board.curtains, hints: @hints }
  if not @is_won { return @bookmark.change(it => it.keep(attempt)) }

  used_hints = not @hints.is_empty()
  if @stage is :round(round) { @saved_logbook.change(it => it.record(round, used_hints)) }
  @bookmark.change(it => it.finish(attempt.stage))
}
