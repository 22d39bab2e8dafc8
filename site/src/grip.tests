import vectors { vec2 }

import ./helpers { level, upright }

test "a press takes a handle before another curtain's bubbles, and nothing that's out of reach" {
  curtains = [level(210), upright(500)]
  expect grip_at(curtains, vec2(505.0, 210.0), 14.0)
    == some((1, :swing(vec2(500.0, 400.0), vec2(500.0, 200.0))))
  expect grip_at(curtains, vec2(50.0, 220.0), 14.0) == some((0, :slide(level(210))))
  expect grip_at(curtains, vec2(50.0, 225.0), 14.0) is none
  expect grip_at([], vec2(50.0, 225.0), 14.0) is none
}
