import test_tabs { BrowserTab, css }

import ./player {
  curtain_count, curtains_left, drag, handles, hold, open_round, open_school, solve,
}
import ./rounds { Round }
import ./stage { Wishes }

with test_tabs

test "Remove takes out the curtain that was touched last, and gives it back to the supply" {
  tab = open_round(2)
  expect tab.is_disabled("Remove") and curtains_left(tab) == "2 of 2 curtains left"
  drag(tab, 470, 100, 470, 500)
  drag(tab, 720, 100, 720, 500)
  expect curtains_left(tab) == "0 of 2 curtains left" and tab.count(css(".used")) == 2
  drag(tab, 470, 300, 470, 300)
  tab.click("Remove")
  expect curtain_count(tab) == 1 and handles(tab, 1) == [720, 100, 720, 500]
  expect curtains_left(tab) == "1 of 2 curtains left"
}

test "each drag or Clear is one step to undo, and a mere click is none" {
  tab = open_round(2)
  drag(tab, 470, 100, 470, 500)
  drag(tab, 470, 300, 720, 300)
  drag(tab, 720, 100, 720, 100)
  tab.click("Clear")
  expect curtain_count(tab) == 0
  tab.click("Undo")
  expect handles(tab, 1) == [720, 100, 720, 500]
  tab.click("Undo")
  expect handles(tab, 1) == [470, 100, 470, 500]
  tab.click("Redo")
  expect handles(tab, 1) == [720, 100, 720, 500]
}

test "Undo reaches neither a solved school nor the round before" {
  tab = open_round(2)
  solve(tab, Round.sand_flats.puzzle())
  expect tab.is_disabled("Undo") and tab.is_disabled("Clear") and tab.is_disabled("Remove")
  tab.click("Round 3")
  expect tab.is_disabled("Undo")
}

test "a curtain that's held as the round changes isn't laid in the next" {
  tab = open_round(2)
  hold(tab, 470, 100, 470, 500)
  tab.press_in("Round 5", "enter")
  tab.pointer_up()
  expect tab.is_visible("Twin pools") and curtain_count(tab) == 0
}

fn add_five(tab: BrowserTab) -> List<List<Int>> {
  for _ in 0..5 { tab.click("Add") }
  expect curtain_count(tab) == 5 and tab.count(css(".startle")) == 0
  List.filled_by(5, i => handles(tab, i + 1))
}

fn down(x: Int) -> List<Int> { [x, 180, x, 480] }

test "Add uses the upright lanes that are nearest the middle" {
  expect add_five(open_round(12)) == [490, 450, 580, 670, 310].map(down)
}

test "Add hides no curtain under another when the upright lanes run out" {
  (wants_mates, number) = each((false, 89), (true, 335))
  added = add_five(open_school(Wishes { curtains: 5, wants_mates }, number))
  expect Set.of(added).size == 5
  if number == 89 { expect added[..4] == [370, 780, 960, 30].map(down) }
}
