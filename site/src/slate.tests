import test_tabs { css }

import ./player { drag, hold, numbers_in, open_round }

with test_tabs

test "the slate counts only the fish that are with their own kind" {
  tab = open_round(2)
  expect tab.texts(css(".tally .count")) == ["0 of 7", "0 of 3", "0 of 5"]
  expect tab.texts(css(".condition small")) == ["1 is still mixed"]
  drag(tab, 860, 100, 860, 400)
  drag(tab, 100, 480, 300, 480)
  expect tab.texts(css(".tally .count")) == ["2 of 7", "3 of 3", "0 of 5"]
  expect tab.attribute(css(".snapper .bar span"), "style") == "width: 28%;"
  drag(tab, 860, 600, 470, 600)
  expect tab.texts(css(".condition small")) == ["3 are still mixed"]
  expect tab.count(css(".met")) == 0
}

test "the slate shows head counts that differ" {
  tab = open_round(5)
  drag(tab, 423, 188, 627, 518)
  drag(tab, 73, 451, 900, 330)
  expect tab.texts(css(".condition small")) == ["None is mixed", "Now 3, 4, 4, 5"]
  expect tab.texts(css(".met strong")) == ["One kind per compartment"]
}

test "mates are tied together, and a tie that's cut shows on the slate and in the water" {
  tab = open_round(7)
  expect tab.texts(css(".met small")) == ["3 of 3 pairs"] and tab.count(css(".tie")) == 3
  hold(tab, 660, 20, 660, 250)
  expect tab.texts(css(".condition small")) == ["2 are still mixed", "2 of 3 pairs"]
  expect tab.count(css(".met")) == 0
  expect numbers_in(tab, ".tie.cut .cord", "d") == [627.0, 62.0, 693.0, 166.0]
}
