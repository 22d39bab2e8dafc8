// Places and distances in fractions, for drawing and for following a hand. No fish is counted by
// them, since that goes by the whole numbers of curtain.stet.
import vectors { Vec2, vec2 }

import ./curtain { Curtain, Point, water_height, water_width }

// Unlike a Point, a Spot may be outside the water.
pub type Spot = Vec2<F64>

pub fn spot_of(point: Point) -> Spot { vec2(F64(point.x), F64(point.y)) }

pub fn nearest_point(spot: Spot) -> Point {
  Point {
    x: spot.x.round().to_int_clamped(0, water_width),
    y: spot.y.round().to_int_clamped(0, water_height),
  }
}

pub fn direction_of(curtain: Curtain) -> Spot {
  (spot_of(curtain.to) - spot_of(curtain.from)).normalize_or_zero()
}

// This has the same sign as `Curtain.offset`.
pub fn signed_distance(curtain: Curtain, spot: Spot) -> F64 {
  direction_of(curtain).cross(spot - spot_of(curtain.from))
}
