// The school that's in the water, which is the one that's being played or else the draft.
import ./curtain { Curtain }
import ./maker
import ./mode { Change }
import ./play
import ./progress
import ./slip { settled }
import ./stage { Stage }

// Whichever isn't in the water waits out of sight.
pub var is_making = progress.bookmark.is_making

pub live playing: Stage? = if @is_making { none } else { play.stage }

live scene = if @is_making { maker.scene } else { play.scene }

// What's drawn from one of these isn't drawn again when only another changes.
pub live school = @scene.school
pub live head_counts = @scene.head_counts
pub live curtains = @scene.curtains
pub live curtain_limit = @scene.curtain_limit
pub live has_curtains_left = @curtains.size < @curtain_limit
pub live is_won = @scene.is_won
pub live can_clear = @scene.can_clear
pub live can_undo = @scene.can_undo
pub live can_redo = @scene.can_redo

pub fn start(stage: Stage) {
  @is_making = false
  play.take_up(stage)
}

pub fn start_making() {
  @is_making = true
  maker.take_up()
}

pub fn apply(change: Change) {
  if @is_making { maker.apply(change) } else { play.apply(change) }
}

// Moves the curtain in this slot, or lays a new one if the slot is past the last. Returns false if
// there's nowhere nearby for it to rest.
pub fn put(slot: Size, curtain: Curtain) -> Bool {
  rest = settled(@school, curtain, @scene.solution) else return false
  apply(:put_curtain(slot, rest))
  @curtains.get(slot) == rest
}
