// What playing and making have in common. play.stet and maker.stet each give a Scene and apply a
// Change, so the rest of the page seldom has to ask which of them is in the water.
import ./conditions { HeadCounts }
import ./curtain { Curtain }
import ./fish { Fish }

pub data Scene {
  school: List<Fish>,
  head_counts: HeadCounts,
  curtains: List<Curtain>,

  // How many curtains may be in the water at once.
  curtain_limit: Size,

  // The hints that a curtain may slip onto, whether or not they've been shown.
  solution: List<Curtain>,
  is_won: Bool,
  can_clear: Bool,
  can_undo: Bool,
  can_redo: Bool,
}

// A slot that's past the last stands for a new curtain.
pub type Change =
  | put_curtain(slot: Size, curtain: Curtain)
  | remove_curtain(slot: Size)
  | clear
  | undo
  | redo
