// Round 2 has 7 snapper, 3 wrasse and 5 bream. The answers here were counted by hand.
import test_tabs { css }
import vectors { vec2 }

import ./player { drag, hold, numbers_in, open_round, tags }
import ./ruler { Area, Ruler }
import ./viewport { laptop, resize, upright_phone }

with test_tabs

test "each compartment's tag counts its fish, even while a curtain is moving" {
  tab = open_round(2)
  expect tags(tab) == ["7 snapper, 3 wrasse, 5 bream"]
  drag(tab, 470, 100, 470, 400)
  expect tags(tab) == ["3 snapper, 2 wrasse, 2 bream", "4 snapper, 1 wrasse, 3 bream"]
  expect tab.texts(css(".tag text")) == ["3", "2", "2", "4", "1", "3"]
  hold(tab, 100, 480, 300, 480)
  expect tags(tab)
    == ["2 wrasse", "1 snapper, 1 wrasse", "3 snapper, 3 bream", "3 snapper, 2 bream"]
  expect tab.count(css(".tag .tick")) == 1 and tab.texts(css(".tag.pure")) == ["2"]
}

test "a tint fills its compartment, and is a blend that leans to the commonest kind" {
  tab = open_round(2)
  drag(tab, 470, 100, 470, 400)
  drag(tab, 100, 480, 300, 480)
  (wrasse, mixed) = (".tint:not(.mixed)", ".tint.mixed:nth-child(4)")
  expect numbers_in(tab, "{wrasse} .wash", "points")
    == [470.0, 480.0, 470.0, 660.0, 0.0, 660.0, 0.0, 480.0]
  expect numbers_in(tab, wrasse, "fill") == [0.0, 215.0, 95.0]
  expect numbers_in(tab, "{mixed} .wash", "points")
    == [0.0, 0.0, 470.0, 0.0, 470.0, 480.0, 0.0, 480.0]
  expect numbers_in(tab, mixed, "fill") == [216.0, 69.0, 159.0]
}

test "the screen has each tint over its compartment, and each tag inside it and upright" {
  window = each(laptop, upright_phone)
  tab = open_round(2)
  drag(tab, 470, 100, 470, 400)
  drag(tab, 100, 480, 300, 480)
  resize(tab, window)
  (washes, faces) = (Ruler(tab).areas(".wash"), Ruler(tab).areas(".tag rect"))
  for i, (label, corner) in [
    ("2 wrasse", vec2(0.0, 660.0)),
    ("1 snapper, 1 wrasse", vec2(1000.0, 660.0)),
    ("3 snapper, 3 bream", vec2(1000.0, 0.0)),
    ("3 snapper, 2 bream", vec2(0.0, 0.0)),
  ] {
    quarter = Area.around([window.turned(corner), window.turned(vec2(470.0, 480.0))])
    expect tags(tab)[i] == label and washes[i].matches(quarter)
    expect quarter.holds(faces[i].low) and quarter.holds(faces[i].high)
    size = faces[i].high - faces[i].low
    expect size.x > size.y
  }
}

test "a tag doesn't hide the heart that shows two fish to be mates" {
  window = each(laptop, upright_phone)
  tab = open_round(7)
  drag(tab, 721, 192, 218, 354)
  drag(tab, 475, 111, 695, 596)
  resize(tab, window)
  (halves, faces) = (Ruler(tab).middles(".heart"), Ruler(tab).areas(".tag rect"))
  expect halves.size == 6 and faces.size == 4
  expect not faces.any(face => halves.any(half => face.holds(half)))
}

test "only kinds that tie for the commonest show in streaks" {
  tab = open_round(2)
  drag(tab, 470, 100, 470, 400)
  drag(tab, 100, 480, 300, 480)
  expect tab.count(css(".streaks")) == 2

  // This one has 3 snapper and 3 bream.
  stops = [1, 2].map(i => numbers_in(tab, ".tint:nth-child(3) stop:nth-child({i})", "stop-color"))
  expect stops == [[225.0, 45.0, 175.0], [165.0, 215.0, 65.0]]
}
