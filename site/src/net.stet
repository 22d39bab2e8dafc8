// The draft's fish that the player is holding. As with a curtain in the hand, it may pass over
// anything, since it isn't in the draft until it's let go.
import ./curtain { Point, fish_radius, water_height, water_width }
import ./draft { Refusal }
import ./fish { Fish, Kind }
import ./game
import ./geometry { Spot, nearest_point, spot_of }
import ./hand
import ./maker
import ./notice

// In the smallest water a finger's reach passes 60 units, and would take a fish from a press that
// was meant to place another beside it.
const placing_reach = 44.0

// What a press on the water does. Any tool can drag a fish.
pub type Tool = fish(Kind) | pair | curtain

// A press that moves no further than `tremor` only picks the fish.
data Drag { pointer: Int, start: Spot, home: Spot, tremor: F64, has_moved: Bool = false }

// A new fish has the index that's past the last. `drag` is none if the keys are holding it.
data Catch { index: Size, fish: Fish, drag: Drag? = none }

pub var tool = Tool.fish(:snapper)
var held: Catch? = none

// How the keys last held the selected fish. As with a curtain, it's remembered until their run
// ends.
var run: Catch? = none

// This is none if a curtain has been touched since.
var last_touched: Size? = none

// The first of two fish to pair. It's dropped if that fish changes.
var first_pick: Fish? = none

live drag = @held?.drag

pub live is_holding = @held is not none
pub live is_dragging = @drag is not none
pub live is_nudging = @is_holding and not @is_dragging
pub live carried = @held?.index

pub live suitor = if game.is_making and @first_pick is some(fish) {
  game.school.find(fish)
} else {
  none
}

// The fish that the buttons act on. If that one has gone, it's the last that's still there.
pub live selected: Size? = if game.is_making and not game.school.is_empty() {
  @last_touched.map(index => min(index, game.school.size - 1))
} else {
  none
}

pub live is_blocked =
  @held is some(it) and maker.draft.obstacle(it.fish.at, moving: it.index) is not none

// The school as the player sees it.
pub live school = shown_school()

fn shown_school() -> List<Fish> {
  var shown = game.school
  caught = @held else return shown
  if caught.index < shown.size {
    shown[caught.index] = caught.fish
  } else {
    shown.push(caught.fish)
  }

  shown
}

pub fn choose(next: Tool) {
  hand.empty()
  if next == :curtain { deselect() }
  if next != :pair { @first_pick = none }
  @tool = next
}

pub fn select(index: Size) {
  if @selected == index { return }
  hand.empty()
  hand.end_run()
  @last_touched = index
}

pub fn deselect() {
  empty()
  end_run()
  @last_touched = none
}

// Returns false if the press is for the curtains.
pub fn press(pointer: Int, start: Spot, reach: F64) -> Bool {
  if not game.is_making or hand.is_dragging { return false }

  // A second finger doesn't take over from the first.
  if @drag is some(drag) and drag.pointer != pointer { return true }
  hand.empty()
  hand.end_run()

  if fish_under(start, reach) is some(index) {
    select(index)
    fish = game.school[index]
    tremor = if @tool == :pair { reach } else { reach / 4.0 }
    @held = Catch { index, fish, drag: Drag { pointer, start, home: spot_of(fish.at), tremor } }
    return true
  }

  match @tool {
    :fish(kind) => @held = Catch {
      index: game.school.size,
      fish: Fish { kind, at: nearest_point(start) },
      drag: Drag { pointer, start, home: start, tremor: 0.0 },
    }
    :pair => @first_pick = none
    :curtain => return false
  }

  true
}

// A fish's own circle comes before any curtain. The curtains' tool leaves them all the rest.
pub fn fish_under(spot: Spot, reach: F64) -> Size? {
  if not game.is_making { return none }

  nearest = try game.school.find_min_by(fish => (spot_of(fish.at) - spot).length())
  radius = match @tool {
    :fish(_) => reach.clamp(F64(fish_radius), placing_reach)
    :pair => max(F64(fish_radius), reach)
    :curtain => F64(fish_radius)
  }

  if (spot_of(game.school[nearest].at) - spot).length() <= radius { nearest } else { none }
}

pub fn move(pointer: Int, spot: Spot) {
  if edit @held is some(it) and edit it.drag is some(stroke) and stroke.pointer == pointer {
    step = spot - stroke.start
    if step.length() > stroke.tremor { stroke.has_moved = true }
    if stroke.has_moved { it.fish.at = nearest_point(stroke.home + step) }
  }
}

pub fn release(pointer: Int) {
  stroke = copy @drag else return
  if stroke.pointer != pointer { return }
  let_go()
  if @tool == :pair and not stroke.has_moved { pick_for_pairing() }
}

pub fn interrupt(pointer: Int) {
  if @drag?.pointer == pointer { cancel() }
}

// Places a fish without a press, beside the selected one or else in the middle.
pub fn add(kind: Kind) {
  middle = Point { x: water_width / 2, y: water_height / 2 }
  near = @selected.map(index => game.school[index].at) else middle

  // If no place is free, the draft will refuse it and say why.
  at = maker.draft.free_place(near) else near
  @held = Catch { index: game.school.size, fish: Fish { kind, at } }
  let_go()
}

// Moves the selected fish, which stays in the net while the keys keep coming.
pub action nudge(step: Spot) {
  restart if running

  if @is_dragging or hand.is_dragging { return }
  index = @selected else return
  var caught = @held else @run else Catch { index, fish: game.school[index] }
  next = nearest_point(spot_of(caught.fish.at) + step)
  if maker.draft.obstacle(next) == :near_the_edge {
    notice.tell(Refusal.near_the_edge.reason)
  } else {
    caught.fish.at = next
  }

  @held = caught
  @run = caught
  await sleep(hand.key_pause)
  finish_nudging()
}

pub fn end_run() { @run = none }

pub fn finish_nudging() {
  if @is_nudging { let_go() }
}

// The second fish that's picked is paired with the first, or unpaired if they're mates.
pub fn pick_for_pairing() {
  index = @selected else return
  first = copy @suitor else {
    @first_pick = game.school[index]
    return
  }

  @first_pick = none
  if first != index {
    maker.pair_or_unpair(first, index) catch e { notice.tell(e.reason) }
  }
}

// A move by the keys is kept, but a drag that hasn't been finished is dropped.
pub fn empty() {
  if @is_dragging { cancel() } else { let_go() }
}

// Leaves the held fish where it was before it was picked up.
pub fn cancel() { @held = none }

fn let_go() {
  caught = @held.take() else return
  maker.put_fish(caught.index, caught.fish) catch e { return notice.tell(e.reason) }
  @last_touched = caught.index
}
