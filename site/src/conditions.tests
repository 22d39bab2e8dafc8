import ./helpers { fish_at, level, line, upright }

// Four snapper in a row above two bream. The middle two snapper may be mates.
fn school(pair: Int? = none) -> List<Fish> {
  [
    fish_at(:snapper, 100, 100),
    fish_at(:snapper, 300, 100, pair: pair),
    fish_at(:snapper, 500, 100, pair: pair),
    fish_at(:snapper, 700, 100),
    fish_at(:bream, 700, 500),
    fish_at(:bream, 800, 500),
  ]
}

test "any curtain that parts the kinds wins, and none that leaves them mixed" {
  expect wins(school(), :free, [level(300)]) and wins(school(), :free, [line(0, 650, 1000, 50)])
  expect not wins(school(), :free, []) and not wins(school(), :free, [upright(600)])
}

test "one kind may fill several compartments" {
  expect wins(school(), :free, [level(300), upright(200)])
}

test "equal head counts leave the empty compartments out" {
  expect wins(school(), :equal, [level(300), upright(400)])
  expect not wins(school(), :equal, [level(300)])
  expect not wins(school(), :equal, [level(300), upright(200)])
}

test "mates have to share a compartment" {
  expect wins(school(pair: 0), :free, [level(300), upright(200)])
  expect not wins(school(pair: 0), :free, [level(300), upright(400)])
  expect not wins(school(pair: 0), :equal, [level(300), upright(400)])
}
