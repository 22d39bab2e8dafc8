import ./curtain { Curtain, Point, X, Y }
import ./fish { Fish, Kind }

pub fn line(x1: X, y1: Y, x2: X, y2: Y) -> Curtain {
  Curtain { from: Point { x: x1, y: y1 }, to: Point { x: x2, y: y2 } }
}

pub fn upright(x: X) -> Curtain { line(x, 200, x, 400) }

pub fn level(y: Y) -> Curtain { line(400, y, 600, y) }

pub fn fish_at(kind: Kind, x: X, y: Y, pair: Int? = none) -> Fish {
  Fish { kind, at: Point { x, y }, pair }
}
