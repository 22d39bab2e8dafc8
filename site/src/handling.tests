import vectors { vec2 }

import ./helpers { line, upright }

test "handles stay in the water and apart, on the line that was asked for" {
  expect curtain_through(vec2(100.0, 100.0), vec2(300.0, 400.0)) == line(100, 100, 300, 400)
  expect curtain_through(vec2(-50.0, -50.0), vec2(900.0, 900.0)) == line(14, 14, 646, 646)
  expect curtain_through(vec2(100.0, 100.0), vec2(110.0, 100.0)) == line(100, 100, 220, 100)
  expect curtain_through(vec2(950.0, 100.0), vec2(960.0, 100.0)) == line(866, 100, 986, 100)
}

test "there's no curtain through one spot, or outside the water" {
  expect curtain_through(vec2(100.0, 100.0), vec2(100.0, 100.0)) is none
  expect slid(upright(500), vec2(40.0, 0.0)) == upright(540)
  expect slid(upright(500), vec2(490.0, 0.0)) is none
  expect slid(line(100, 300, 300, 100), vec2(-200.0, -200.0)) is none
}
