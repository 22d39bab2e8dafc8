// A curtain or a draft's fish while it's held, and how it follows a pointer or the keys. It may
// pass over anything, since the school doesn't change until it's let go.
import vectors { vec2 }

import ./curtain { Curtain }
import ./fish { Fish }
import ./geometry { Spot, nearest_point, spot_of }
import ./grip { Grip }
import ./handling { curtain_through, fitted, rounded, slid }

// A shorter drag is taken for a click.
const shortest_stroke = 24.0

// A new curtain has the slot that's past the last. `curtain` is none while it's out of the water.
pub data HeldCurtain { slot: Size, curtain: Curtain?, grip: Grip }

// A new fish has the index that's past the last. A drag carries it from `home`.
pub data HeldFish { index: Size, fish: Fish, home: Spot }

pub type Held = curtain(HeldCurtain) | fish(HeldFish)

// A press that moves no further than `tremor` only picks what it's on.
pub data Drag { pointer: Int, start: Spot, tremor: F64, has_moved: Bool = false }

// `drag` is none if the keys are holding it.
pub data Hold { held: Held, drag: Drag? = none }

pub fn Hold.follow(edit self, pointer: Int, spot: Spot) {
  if edit @drag is some(drag) and drag.pointer == pointer {
    step = spot - drag.start
    if step.length() > drag.tremor { drag.has_moved = true }
    if not drag.has_moved { return }

    if edit @held is :curtain(it) { it.curtain = it.dragged(step) }
    if edit @held is :fish(it) { it.fish.at = nearest_point(it.home + step) }
  }
}

fn HeldCurtain.dragged(self, step: Spot) -> Curtain? {
  match @grip {
    :slide(laid) => slid(laid, step)
    :swing(pivot, handle) if (handle + step - pivot).length() >= shortest_stroke =>
      curtain_through(pivot, handle + step)
    else => @curtain
  }
}

pub fn HeldCurtain.by_the_keys(slot: Size, curtain: Curtain) -> HeldCurtain {
  HeldCurtain { slot, curtain, grip: :keys(spot_of(curtain.from), spot_of(curtain.to)) }
}

// Slides a curtain that the keys hold, and turns it clockwise about its middle. It's none if that
// would take it out of the water.
pub fn HeldCurtain.nudged(self, step: Spot, degrees: F64) -> HeldCurtain? {
  :keys(from, to) = @grip else panic("a pointer is holding it")
  middle = from.mix(to, 0.5) + step
  arm = ((to - from) / 2.0).rotate(vec2(degrees.to_radians().cos(), degrees.to_radians().sin()))
  (first, second) = try fitted(middle - arm, middle + arm)
  HeldCurtain { slot: @slot, curtain: rounded(first, second), grip: :keys(first, second) }
}

pub fn HeldFish.new(index: Size, fish: Fish) -> HeldFish {
  HeldFish { index, fish, home: spot_of(fish.at) }
}
