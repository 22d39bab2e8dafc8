// The curtain that the player is holding. It may pass over fish, since it isn't on the board until
// it's let go.
import widgets/toasts

import ./census { take_census }
import ./curtain { Curtain }
import ./game
import ./handling { Grip, Spot, curtain_through, grip_at, slid }

// A shorter drag in open water is taken for a click.
const shortest_stroke = 24.0

// A press that moves no further than this only selects a curtain.
const tremor = 2.0

data Drag { pointer: Int, start: Spot, grip: Grip, has_moved: Bool = false }

// `draft` is none while the curtain is out of the water.
data Hold { slot: Size, draft: Curtain?, drag: Drag }

var hold: Hold? = none
var last_touched: Size = 0

pub live is_holding = @hold is not none

// The curtain that the buttons act on. If that one has gone, it's the last that's still there.
pub live selected: Size? = if game.board.curtains.is_empty() {
  none
} else {
  min(@last_touched, game.board.curtains.size - 1)
}

// Each of the round's curtains as the player sees it, or none if it isn't in the water.
pub live slots = List.filled_by(game.board.puzzle.curtains_provided(), slot => shown_in(slot))
pub live curtains = @slots.filter_map(curtain => curtain)
pub live compartments = take_census(game.school, @curtains)

fn shown_in(slot: Int) -> Curtain? {
  if @hold is some(hold) and hold.slot == slot { hold.draft } else { game.board.curtains.get(slot) }
}

pub fn select(slot: Size) { @last_touched = slot }

pub fn press(pointer: Int, start: Spot, reach: F64) {
  if game.is_won { return }

  // A second finger doesn't take over from the first.
  if @hold is some(hold) and hold.drag.pointer != pointer { return }

  laid = game.board.curtains
  if grip_at(laid, start, reach) is some((slot, grip)) {
    select(slot)
    @hold = Hold { slot, draft: laid[slot], drag: Drag { pointer, start, grip } }
  } else if game.board.curtains_left() > 0 {
    @hold = Hold {
      slot: laid.size,
      draft: none,
      drag: Drag { pointer, start, grip: :swing(start, start) },
    }
  } else {
    tell("All your curtains are in the water. Drag one to move it.")
  }
}

pub fn move(pointer: Int, spot: Spot) {
  if edit @hold is some(hold) and hold.drag.pointer == pointer {
    step = spot - hold.drag.start
    if step.length() > tremor { hold.drag.has_moved = true }
    if not hold.drag.has_moved { return }

    hold.draft = match hold.drag.grip {
      :slide(curtain) => slid(curtain, step)
      :swing(pivot, handle) if (handle + step - pivot).length() < shortest_stroke => return
      :swing(pivot, handle) => curtain_through(pivot, handle + step)
    }
  }
}

pub fn release(pointer: Int) {
  if @hold?.drag.pointer == pointer { let_go() }
}

pub fn interrupt(pointer: Int) {
  if @hold?.drag.pointer == pointer { cancel() }
}

// Leaves the held curtain where it was before it was picked up.
pub fn cancel() { @hold = none }

fn let_go() {
  held = @hold.take() else return
  if held.draft is some(draft) {
    select(held.slot)
    if not game.put(held.slot, draft) {
      tell("A curtain can't rest on a fish, and there's no gap there.")
    }
  } else {
    game.remove(held.slot)
  }
}

// The same notice isn't shown twice at once.
action tell(notice: Text) {
  skip if running for notice

  toasts.show(notice, duration: 4s)
  await sleep(4s)
}

// A button that's let go in another window is never reported.
task cancel_on_leaving {
  loop {
    await Window.wait_for(["blur"])
    cancel()
  }
}
