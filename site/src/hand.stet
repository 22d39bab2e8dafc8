// The player's hand, which picks and holds one thing at a time: a curtain, or a draft's fish.
import ./curtain { Curtain, Point, water_height, water_width }
import ./draft { Refusal }
import ./fish { Fish, Kind }
import ./game
import ./geometry { Spot, nearest_point, spot_of }
import ./grip { grip_at }
import ./hold { Drag, HeldCurtain, HeldFish, Hold }
import ./maker
import ./notice
import ./opening { opening }
import ./tools { Tool }

// A press that moves no further than this only selects a curtain.
const curtain_tremor = 2.0

// How far one press of a key goes.
const curtain_step = 8.0
const fish_step = 10.0
const turn_degrees = 1.5

// The keys let go this long after the last press.
const key_pause = 1200ms

var hold: Hold? = none

// How the keys last held what's selected. It's remembered after they let go, until their run ends,
// so that slow presses can pass what's in the way too.
var run: Hold? = none

var last_curtain: Size = 0

// This is none if a curtain has been touched since.
var last_fish: Size? = none

live drag = @hold?.drag

pub live is_holding = @hold is not none
pub live is_dragging = @drag is not none
pub live is_nudging = @is_holding and not @is_dragging
pub live held_curtain: HeldCurtain? = if @hold?.held is some(:curtain(it)) { it } else { none }
pub live held_fish: HeldFish? = if @hold?.held is some(:fish(it)) { it } else { none }

// The fish or else the curtain that the buttons and keys act on. If that one has gone, it's the
// last that's still there.
pub live selected_fish: Size? = if game.is_making and not game.school.is_empty() {
  @last_fish.map(index => min(index, game.school.size - 1))
} else {
  none
}

pub live selected_curtain: Size? = if @selected_fish is none and not game.curtains.is_empty() {
  min(@last_curtain, game.curtains.size - 1)
} else {
  none
}

pub fn select_curtain(slot: Size) {
  if @held_curtain?.slot != slot { empty() }
  if @selected_curtain != slot { end_run() }
  @last_fish = none
  @last_curtain = slot
}

pub fn select_fish(index: Size) {
  if @selected_fish == index { return }
  start_afresh()
  @last_fish = index
}

pub fn take_tool(tool: Tool) {
  empty()
  if tool == :curtain { @last_fish = none }
  tools.choose(tool)
}

// Whether a press here would take hold of something that's already in the water.
pub fn can_grab(spot: Spot, reach: F64) -> Bool {
  if tools.fish_under(spot, reach) is not none { return true }
  tools.in_use == :curtain and grip_at(game.curtains, spot, reach) is not none
}

pub fn press(pointer: Int, start: Spot, reach: F64) {
  // A second finger doesn't take over from the first.
  if @drag is some(drag) and drag.pointer != pointer { return }

  // If the end of a curtain's drag was never reported, this press is for the curtains too.
  was_dragging_a_curtain = @is_dragging and @held_curtain is not none
  start_afresh()
  if game.is_won { return }

  if not was_dragging_a_curtain and tools.fish_under(start, reach) is some(index) {
    select_fish(index)
    tremor = if tools.in_use == :pair { reach } else { reach / 4.0 }
    held = HeldFish(index, game.school[index])
    @hold = Hold { held: :fish(held), drag: Drag { pointer, start, tremor } }
    return
  }

  match tools.in_use {
    :fish(kind) => {
      fish = Fish { kind, at: nearest_point(start) }
      held = HeldFish { index: game.school.size, fish, home: start }
      @hold = Hold { held: :fish(held), drag: Drag { pointer, start, tremor: 0.0 } }
    }
    :pair => tools.drop_the_pick()
    :curtain => take_a_curtain(Drag { pointer, start, tremor: curtain_tremor }, reach)
  }
}

fn take_a_curtain(stroke: Drag, reach: F64) {
  laid = game.curtains
  if grip_at(laid, stroke.start, reach) is some((slot, grip)) {
    select_curtain(slot)
    @hold = Hold { held: :curtain(HeldCurtain { slot, curtain: laid[slot], grip }), drag: stroke }
  } else if game.has_curtains_left {
    held = HeldCurtain { slot: laid.size, curtain: none, grip: :swing(stroke.start, stroke.start) }
    @hold = Hold { held: :curtain(held), drag: stroke }
  } else {
    notice.tell("All your curtains are in the water. Drag one to move it.")
  }
}

pub fn move(pointer: Int, spot: Spot) {
  if edit @hold is some(it) { it.follow(pointer, spot) }
}

pub fn release(pointer: Int) {
  stroke = copy @drag else return
  if stroke.pointer != pointer { return }
  let_go()
  if tools.in_use == :pair and not stroke.has_moved { pick_for_pairing() }
}

pub fn interrupt(pointer: Int) {
  if @drag?.pointer == pointer { cancel() }
}

pub fn pick_for_pairing() {
  if @selected_fish is some(index) { tools.pick_for_pairing(index) }
}

// Lays a curtain without a drag.
pub fn add_curtain() {
  slot = game.curtains.size
  curtain = opening(game.school, game.curtains) else {
    notice.tell("Add can't find a free place for a curtain. Drag one in.")
    return
  }

  if game.put(slot, curtain) { select_curtain(slot) }
}

// Places a fish without a press, beside the selected one or else in the middle.
pub fn add_fish(kind: Kind) {
  middle = Point { x: water_width / 2, y: water_height / 2 }
  near = @selected_fish.map(index => game.school[index].at) else middle

  // If no place is free, the draft will refuse it and say why.
  at = maker.draft.free_place(near) else near
  put_fish(game.school.size, Fish { kind, at })
}

// Moves what's selected by one step that way, and gives a curtain that many steps clockwise. It
// stays in the hand while the keys keep coming, and after a pause their run picks it up again.
pub action nudge(way: Spot, turns: F64) {
  restart if running

  if @is_dragging { return }
  if @hold is none { @hold = @run }
  if @selected_fish is some(index) { nudge_fish(index, way) }
  if @selected_curtain is some(slot) { nudge_curtain(slot, way, turns) }
  @run = @hold
  await sleep(key_pause)
  finish_nudging()
}

fn nudge_fish(index: Size, way: Spot) {
  fish = @held_fish?.fish else game.school[index]
  next = nearest_point(spot_of(fish.at) + way * fish_step)
  is_stopped = maker.draft.obstacle(next) == :near_the_edge
  if is_stopped { notice.tell(Refusal.near_the_edge.reason) }
  moved = if is_stopped { fish } else { Fish { ..fish, at: next } }
  @hold = Hold { held: :fish(HeldFish(index, moved)) }
}

fn nudge_curtain(slot: Size, way: Spot, turns: F64) {
  held = @held_curtain else HeldCurtain.by_the_keys(slot, game.curtains[slot])
  next = held.nudged(way * curtain_step, turns * turn_degrees) else return
  @hold = Hold { held: :curtain(next) }
}

// Once it has been let go, the next key starts from where it rests.
pub fn end_run() { @run = none }

pub fn finish_nudging() {
  if @is_nudging { let_go() }
}

// A move by the keys is kept, but a drag that hasn't been finished is dropped.
pub fn empty() {
  if @is_dragging { cancel() } else { let_go() }
}

pub fn start_afresh() {
  empty()
  end_run()
}

// Leaves what's held where it was before it was picked up.
pub fn cancel() { @hold = none }

fn let_go() {
  last = @hold.take() else return
  match last.held {
    :curtain(it) => put_curtain(it.slot, it.curtain)
    :fish(it) => put_fish(it.index, it.fish)
  }
}

// A curtain that's let go out of the water is taken back.
fn put_curtain(slot: Size, held: Curtain?) {
  curtain = held else return game.apply(:remove_curtain(slot))
  select_curtain(slot)
  if not game.put(slot, curtain) {
    notice.tell("A curtain can't rest on a fish, and there's no gap there.")
  }
}

fn put_fish(index: Size, fish: Fish) {
  maker.put_fish(index, fish) catch e { return notice.tell(e.reason) }
  @last_fish = index
}

// A button that's let go in another window is never reported, and a page that's closing can't wait
// for the keys to let go.
task empty_on_leaving {
  loop {
    await Window.wait_for(["blur", "pagehide"])
    empty()
  }
}
