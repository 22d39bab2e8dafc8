// The water, and the straight curtains that cross it. Everything here is in whole numbers, so no
// rounding can put a fish on the wrong side of a curtain.

pub const water_width = 1000
pub const water_height = 660

// A fish takes up the circle of this radius round its middle, and is drawn inside it.
pub const fish_radius = 23

pub type X = Int where 0 <= it <= water_width
pub type Y = Int where 0 <= it <= water_height
pub data Point { x: X, y: Y }

// A curtain runs through its two handles, and on to the edges of the water.
pub data Curtain { from: Point, to: Point } where from != to

pub fn Curtain.between(from: Point, to: Point) -> Curtain? {
  if from == to { none } else { Curtain { from, to } }
}

pub fn Point.squared_distance(self, other: Point) -> Int {
  (@x - other.x) * (@x - other.x) + (@y - other.y) * (@y - other.y)
}

// The point's distance from the curtain, times the distance between the handles. It's positive on
// one side, negative on the other, and 0 on the curtain itself.
pub fn Curtain.offset(self, point: Point) -> Int {
  (@to.x - @from.x) * (point.y - @from.y) - (@to.y - @from.y) * (point.x - @from.x)
}

// A curtain runs through both handles, and drawing it backward only swaps its sides.
pub proof fn a_curtain_is_the_line_through_its_handles(curtain: Curtain, point: Point) {
  claim curtain.offset(curtain.from) == 0 and curtain.offset(curtain.to) == 0
  claim Curtain { from: curtain.to, to: curtain.from }.offset(point) == -curtain.offset(point)
}

pub fn Curtain.side_of(self, point: Point) -> Bool {
  // Seen from one side, the second handle is clockwise of the first, and from the other it isn't.
  claim result
    == ((@from.x - point.x) * (@to.y - point.y) > (@from.y - point.y) * (@to.x - point.x))

  @offset(point) > 0
}

pub fn Curtain.comes_within(self, distance: u8, point: Point) -> Bool {
  @offset(point) * @offset(point) <= Int(distance) * distance * @to.squared_distance(@from)
}

pub fn Curtain.touches_fish_at(self, middle: Point) -> Bool { @comes_within(fish_radius, middle) }

// If a curtain doesn't touch a fish, then no part of that fish is on it or on its other side.
pub proof fn a_clear_curtain_cuts_no_fish(curtain: Curtain, middle: Point, part: Point) {
  claim if not curtain.touches_fish_at(middle)
      and part.squared_distance(middle) <= fish_radius * fish_radius {
    curtain.offset(part) != 0 and curtain.side_of(part) == curtain.side_of(middle)
  }

  if curtain.touches_fish_at(middle) { return }
  if part.squared_distance(middle) > fish_radius * fish_radius { return }

  // The step from the middle to the part goes partly across the curtain and partly along it.
  (run, rise) = (curtain.to.x - curtain.from.x, curtain.to.y - curtain.from.y)
  (x, y) = (part.x - middle.x, part.y - middle.y)
  (across, along) = (run * y - rise * x, run * x + rise * y)

  // Only going across changes the offset.
  prove curtain.offset(part) == curtain.offset(middle) + across
  a_short_step_falls_short(
    curtain.offset(middle),
    across,
    along,
    run * run + rise * rise,
    x * x + y * y,
  )
}

// A curtain touches a fish exactly when its nearest point is in the fish's circle. The step from
// the fish's middle to that point is (x / span, y / span).
pub proof fn a_curtain_touches_only_a_fish_that_it_meets(curtain: Curtain, middle: Point) {
  spec run = curtain.to.x - curtain.from.x
  spec rise = curtain.to.y - curtain.from.y
  spec span = run * run + rise * rise
  spec along = run * (middle.x - curtain.from.x) + rise * (middle.y - curtain.from.y)
  spec x = (curtain.from.x - middle.x) * span + run * along
  spec y = (curtain.from.y - middle.y) * span + rise * along
  claim curtain.touches_fish_at(middle)
    == (x * x + y * y <= fish_radius * fish_radius * span * span)

  // That step goes straight across the curtain.
  prove x == rise * curtain.offset(middle) and y == -run * curtain.offset(middle)
  a_step_across_is_as_long_as_the_offset(curtain.offset(middle), run, rise, span, x, y)
}

proof fn a_step_across_is_as_long_as_the_offset(
  offset: Int,
  run: Int,
  rise: Int,
  span: Int,
  x: Int,
  y: Int,
) {
  require span == run * run + rise * rise and span > 0
  require x == rise * offset and y == -run * offset

  spec limit = fish_radius * fish_radius * span
  claim (offset * offset <= limit) == (x * x + y * y <= limit * span)

  // So the second comparison is the first, with both sides multiplied by `span`.
  prove x * x + y * y == offset * offset * span
}

proof fn a_short_step_falls_short(offset: Int, across: Int, along: Int, span: Int, step: Int) {
  require span >= 0 and step <= fish_radius * fish_radius
  require across * across + along * along == span * step
  require offset * offset > fish_radius * fish_radius * span
  claim across.abs() < offset.abs()
}
