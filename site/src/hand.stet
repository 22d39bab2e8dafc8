// The curtain that the player is holding. It may pass over fish, since it isn't on the board until
// it's let go.
import vectors { vec2 }

import ./census { take_census }
import ./curtain { Curtain }
import ./game
import ./geometry { Spot, spot_of }
import ./grip { Grip, grip_at }
import ./handling { curtain_through, fitted, rounded, slid }
import ./net
import ./notice
import ./opening { opening }

// A shorter drag is taken for a click.
const shortest_stroke = 24.0

// A press that moves no further than this only selects a curtain.
const tremor = 2.0

// The keys let go this long after the last press.
pub const key_pause = 1200ms

data Drag { pointer: Int, start: Spot, grip: Grip, has_moved: Bool = false }

// The keys keep their own unrounded handles, so that many small turns don't drift.
type Holder = pointer(Drag) | keys(from: Spot, to: Spot)

// `draft` is none while the curtain is out of the water.
data Hold { slot: Size, draft: Curtain?, holder: Holder }

var hold: Hold? = none
var last_touched: Size = 0

// How the keys last held the selected curtain. It's remembered after they let go, until their run
// ends, so that slow presses can cross a fish too.
var run: Hold? = none

live drag: Drag? = if @hold?.holder is some(:pointer(it)) { it } else { none }

pub live is_holding = @hold is not none
pub live is_dragging = @drag is not none
pub live is_nudging = @is_holding and not @is_dragging

// The curtain that the buttons act on. If that one has gone, it's the last that's still there.
pub live selected: Size? = if game.curtains.is_empty() or net.selected is not none {
  none
} else {
  min(@last_touched, game.curtains.size - 1)
}

// Each of the round's curtains as the player sees it, or none if it isn't in the water.
pub live slots = List.filled_by(game.curtain_limit, slot => shown_in(slot))
pub live curtains = @slots.filter_map(curtain => curtain)
pub live compartments = take_census(net.school, @curtains)

fn shown_in(slot: Int) -> Curtain? {
  if @hold is some(hold) and hold.slot == slot { hold.draft } else { game.curtains.get(slot) }
}

pub fn select(slot: Size) {
  if @hold is some(hold) and hold.slot != slot { empty() }
  if @selected != slot { end_run() }
  net.deselect()
  @last_touched = slot
}

pub fn press(pointer: Int, start: Spot, reach: F64) {
  // A second finger doesn't take over from the first.
  if @drag is some(drag) and drag.pointer != pointer { return }
  empty()
  end_run()
  if game.is_won { return }

  laid = game.curtains
  if grip_at(laid, start, reach) is some((slot, grip)) {
    select(slot)
    @hold = Hold { slot, draft: laid[slot], holder: :pointer(Drag { pointer, start, grip }) }
  } else if game.has_curtains_left {
    stroke = Drag { pointer, start, grip: :swing(start, start) }
    @hold = Hold { slot: laid.size, draft: none, holder: :pointer(stroke) }
  } else {
    notice.tell("All your curtains are in the water. Drag one to move it.")
  }
}

pub fn move(pointer: Int, spot: Spot) {
  if edit @hold is some(hold)
      and edit hold.holder is :pointer(stroke)
      and stroke.pointer == pointer {
    step = spot - stroke.start
    if step.length() > tremor { stroke.has_moved = true }
    if not stroke.has_moved { return }

    hold.draft = match stroke.grip {
      :slide(curtain) => slid(curtain, step)
      :swing(pivot, handle) if (handle + step - pivot).length() < shortest_stroke => return
      :swing(pivot, handle) => curtain_through(pivot, handle + step)
    }
  }
}

pub fn release(pointer: Int) {
  if @drag?.pointer == pointer { let_go() }
}

pub fn interrupt(pointer: Int) {
  if @drag?.pointer == pointer { cancel() }
}

// Lays a curtain without a drag.
pub fn add() {
  slot = game.curtains.size
  curtain = opening(game.school, game.curtains) else {
    notice.tell("Add can't find a free place for a curtain. Drag one in.")
    return
  }

  if game.put(slot, curtain) { select(slot) }
}

// Slides the selected curtain, and turns it clockwise about its middle. It stays in the hand while
// the keys keep coming, and after a pause their run picks it up where they had it.
pub action nudge(step: Spot, degrees: F64) {
  restart if running

  if @is_dragging or net.is_dragging { return }
  slot = @selected else return
  if @hold is none { @hold = @run }
  laid = game.curtains[slot]
  (from, to) = if @hold?.holder is some(:keys(a, b)) {
    (a, b)
  } else {
    (spot_of(laid.from), spot_of(laid.to))
  }

  middle = from.mix(to, 0.5) + step
  arm = ((to - from) / 2.0).rotate(vec2(degrees.to_radians().cos(), degrees.to_radians().sin()))
  if fitted(middle - arm, middle + arm) is some((first, second)) {
    @hold = Hold { slot, draft: rounded(first, second), holder: :keys(first, second) }
  }

  @run = @hold
  await sleep(key_pause)
  finish_nudging()
}

// Once the curtain has been let go, the next key starts from where it rests.
pub fn end_run() {
  net.end_run()
  @run = none
}

pub fn finish_nudging() {
  if @is_nudging { let_go() }
}

// A move by the keys is kept, but a drag that hasn't been finished is dropped.
pub fn empty() {
  net.empty()
  if @is_dragging { cancel() } else { let_go() }
}

// Leaves the held curtain where it was before it was picked up.
pub fn cancel() { @hold = none }

fn let_go() {
  held = @hold.take() else return
  if held.draft is some(draft) {
    select(held.slot)
    if not game.put(held.slot, draft) {
      notice.tell("A curtain can't rest on a fish, and there's no gap there.")
    }
  } else {
    game.apply(:remove_curtain(held.slot))
  }
}

// A button that's let go in another window is never reported, and a page that's closing can't wait
// for the keys to let go.
task empty_on_leaving {
  loop {
    await Window.wait_for(["blur", "pagehide"])
    empty()
  }
}
