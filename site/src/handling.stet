// Keeps a curtain's handles where they can be reached, wherever its line is taken. This works in
// fractions, and rounds to a Curtain at the end.
import ./curtain { Curtain, water_height, water_width }
import ./geometry { Spot, nearest_point, spot_of }

// The handles stay this far inside the water, and this far apart.
const handle_margin = 14.0
pub const least_span = 120.0

pub fn rounded(from: Spot, to: Spot) -> Curtain? {
  Curtain.between(nearest_point(from), nearest_point(to))
}

pub fn curtain_through(from: Spot, to: Spot) -> Curtain? {
  (first, second) = try fitted(from, to)
  rounded(first, second)
}

// Moves two handles along their line, until they're apart and in the water. It's none if the line
// misses the water.
pub fn fitted(from: Spot, to: Spot) -> (Spot, Spot)? {
  direction = try (to - from).normalize()
  (enters, leaves) = crossing(from, direction)
  if leaves - enters < least_span { return none }

  first = min(max(0.0, enters), leaves - least_span)
  second = min(max((to - from).length(), first + least_span), leaves)
  (from + direction * first, from + direction * second)
}

// How far along a line it enters the part of the water where handles can be, and leaves it.
pub fn crossing(from: Spot, direction: Spot) -> (F64, F64) {
  across = stretch_within(from.x, direction.x, F64(water_width))
  down = stretch_within(from.y, direction.y, F64(water_height))
  (max(across.0, down.0), min(across.1, down.1))
}

fn stretch_within(start: F64, rate: F64, size: F64) -> (F64, F64) {
  (low, high) = (handle_margin - start, size - handle_margin - start)
  if rate != 0.0 {
    return (min(low / rate, high / rate), max(low / rate, high / rate))
  }

  if low <= 0.0 <= high { (-F64.infinity(), F64.infinity()) } else { (0.0, 0.0) }
}

pub fn slid(curtain: Curtain, step: Spot) -> Curtain? {
  curtain_through(spot_of(curtain.from) + step, spot_of(curtain.to) + step)
}
