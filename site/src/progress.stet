// The player's wins and unfinished schools, which the browser keeps and every tab shares.
import storage

import ./design { Design }
import ./logbook { Attempt, Bookmark, Logbook }
import ./rounds { Round }
import ./shelf
import ./stage { Stage }

live saved_logbook = storage.slot("logbook", Logbook {})
live saved_bookmark = storage.slot("bookmark", Bookmark {})

pub live logbook = @saved_logbook.value
pub live bookmark = @saved_bookmark.value
pub live unfinished = @bookmark.unfinished()

pub live first_unsolved =
  Stage.round(Round.all.first_where(round => not @logbook.solved.has(round)) else :jetty)

// Another tab may have saved something that this one hasn't heard of yet.
pub fn catch_up() { @saved_bookmark.read_again() }

pub fn turn_to(stage: Stage) -> Attempt { @saved_bookmark.change(it => it.turn_to(stage)) }

pub fn turn_to_the_draft() { @saved_bookmark.change(it => it.is_making = true) }

pub fn keep(attempt: Attempt) { @saved_bookmark.change(it => it.keep(attempt)) }

pub fn record_win(stage: Stage, used_hints: Bool) {
  if stage is :round(round) { @saved_logbook.change(it => it.record(round, used_hints)) }
  if stage is :made(design) { shelf.record(design, used_hints) }
  @saved_bookmark.change(it => it.finish(stage))
}

pub fn forget(design: Design) {
  (forgotten, instead) = (Stage.made(design), copy @first_unsolved)
  @saved_bookmark.change(it => it.forget(forgotten, instead))
  shelf.forget(design)
}
