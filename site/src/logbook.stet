// What's kept between visits.
import json { Json }

import ./board { Board }
import ./curtain { Curtain }
import ./rounds { Round }
import ./stage { Stage }

// A pearl is for a round that was solved with no hint.
pub data Logbook { solved: List<Round> = [], pearls: List<Round> = [] }
pub Logbook is Json

pub fn Logbook.record(edit self, round: Round, used_hints: Bool) {
  // Playing a round again never loses what it had earned.
  claim every other: Round {
    @solved.has(other) == (old @solved.has(other) or other == round)
      and @pearls.has(other) == (old @pearls.has(other) or (other == round and not used_hints))
  }

  if not @solved.has(round) { @solved.push(round) }
  if not used_hints and not @pearls.has(round) { @pearls.push(round) }
}

// Where the player left off.
pub data Bookmark {
  stage: Stage = :round(:jetty),
  curtains: List<Curtain> = [],
  hints: List<Curtain> = [],
}

pub Bookmark is Json

// The curtains are laid afresh, so that a stale or edited save can't break the board's rules.
pub fn Bookmark.board(self) -> Board { Board.with_curtains(@stage.puzzle(), @curtains) }

// A solved school has swum off, so the next visit starts with the next round, if there is one.
pub fn Bookmark.after_winning(stage: Stage) -> Bookmark {
  if stage is :round(round) and round.next() is some(next) {
    return Bookmark { stage: :round(next) }
  }

  Bookmark { stage }
}
