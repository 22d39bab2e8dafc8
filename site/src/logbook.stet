// What's kept between visits.
import json { Json }

import ./board { Board }
import ./curtain { Curtain }
import ./rounds { Round }
import ./stage { Stage }

// A pearl is for a round that was solved with no hint.
pub data Logbook { solved: List<Round> = [], pearls: List<Round> = [] }
pub Logbook is Json

pub fn Logbook.record(edit self, round: Round, used_hints: Bool) {
  // Playing a round again never loses what it had earned.
  claim every other: Round {
    @solved.has(other) == (old @solved.has(other) or other == round)
      and @pearls.has(other) == (old @pearls.has(other) or (other == round and not used_hints))
  }

  if not @solved.has(round) { @solved.push(round) }
  if not used_hints and not @pearls.has(round) { @pearls.push(round) }
}

// How far the player has got with one school.
pub data Attempt { stage: Stage, curtains: List<Curtain> = [], hints: List<Curtain> = [] }

fn Attempt.is_begun(self) -> Bool { not (@curtains.is_empty() and @hints.is_empty()) }

// The curtains are laid afresh, so that a stale or edited save can't break the board's rules.
pub fn Attempt.board(self) -> Board { Board.with_curtains(@stage.puzzle(), @curtains) }

// The attempt where the player left off, and the others that aren't finished, latest first.
pub data Bookmark {
  stage: Stage = :round(:jetty),
  curtains: List<Curtain> = [],
  hints: List<Curtain> = [],
  set_aside: List<Attempt> = [],

  // The player has since gone on to the draft.
  is_making: Bool = false,
}

pub Bookmark is Json

pub fn Bookmark.attempt_at(self, stage: Stage) -> Attempt {
  claim result.stage == stage

  if stage == @stage { return Attempt { stage, curtains: @curtains, hints: @hints } }
  @set_aside.first_where(it => it.stage == stage) else Attempt { stage }
}

pub fn Bookmark.unfinished(self) -> List<Stage> {
  claim every stage: Stage { result.has(stage) == @attempt_at(stage).is_begun() }

  stages = [@stage].list() + @set_aside.map(it => it.stage)
  stages.filter(stage => @attempt_at(stage).is_begun())
}

pub fn Bookmark.keep(edit self, attempt: Attempt) {
  claim @stage == attempt.stage and @attempt_at(attempt.stage) == attempt

  // Playing one school never loses what was done in another.
  claim every other: Stage {
    other == attempt.stage or @attempt_at(other) == old @attempt_at(other)
  }

  last = @attempt_at(@stage)
  @set_aside.retain(it => it.stage != last.stage and it.stage != attempt.stage)
  if last.is_begun() and last.stage != attempt.stage { @set_aside.insert(0, last) }
  @stage = attempt.stage
  @curtains = attempt.curtains
  @hints = attempt.hints
  @is_making = false
}

pub fn Bookmark.turn_to(edit self, stage: Stage) -> Attempt {
  claim @stage == stage and result == old @attempt_at(stage)
  claim every any_stage: Stage { @attempt_at(any_stage) == old @attempt_at(any_stage) }

  attempt = @attempt_at(stage)
  @keep(attempt)
  attempt
}

// A solved school has swum off, so the next visit starts with the next round, if there is one.
pub fn Bookmark.finish(edit self, stage: Stage) {
  claim @attempt_at(stage) == Attempt { stage }
  claim every other: Stage {
    other == stage or @attempt_at(other) == old @attempt_at(other)
  }

  @keep(Attempt { stage })
  if stage is :round(round) and round.next() is some(next) { _ = @turn_to(:round(next)) }
}

// If the bookmark was at that school, it goes to `instead`.
pub fn Bookmark.forget(edit self, stage: Stage, instead: Stage) {
  claim @attempt_at(stage) == Attempt { stage }
  claim @stage == if old @stage == stage { instead } else { old @stage }
  claim @is_making == old @is_making

  // Forgetting one school costs nothing in another.
  claim every other: Stage {
    other == stage or @attempt_at(other) == old @attempt_at(other)
  }

  if @stage != stage { return @set_aside.retain(it => it.stage != stage) }
  was_making = @is_making
  @keep(Attempt { stage })
  _ = @turn_to(instead)
  @is_making = was_making
}
