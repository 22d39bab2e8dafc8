import ./helpers { level, line, upright }

test "a curtain that only grazes a fish still touches it" {
  middle = Point { x: 500, y: 300 }
  expect upright(523).touches_fish_at(middle) and upright(477).touches_fish_at(middle)
  expect not upright(524).touches_fish_at(middle) and not upright(476).touches_fish_at(middle)
}

test "a curtain goes on past its handles" {
  expect line(10, 10, 20, 20).touches_fish_at(Point { x: 600, y: 632 })
  expect not line(10, 10, 20, 20).touches_fish_at(Point { x: 600, y: 633 })
  expect level(300).side_of(Point { x: 0, y: 301 }) != level(300).side_of(Point { x: 0, y: 299 })
}

test "touching agrees with the distance that trigonometry gives" (curtain: Curtain, middle: Point) {
  angle = F64(curtain.to.y - curtain.from.y).atan2(F64(curtain.to.x - curtain.from.x))
  (dx, dy) = (F64(middle.x - curtain.from.x), F64(middle.y - curtain.from.y))
  distance = (dy * angle.cos() - dx * angle.sin()).abs()
  expect curtain.touches_fish_at(middle) == (distance < 23.000000001)
}
