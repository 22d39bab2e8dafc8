import json
import test_tabs { css, open_blank_tab, open_tab, wait }

import ./helpers { upright }
import ./logbook { Bookmark }
import ./player { curtain_count, drag, handles, hold, open_round, solve }
import ./rounds { Round }

with test_tabs

test "a reload keeps the round, its curtains and its hints, but not a curtain in the hand" {
  tab = open_round(2)
  drag(tab, 470, 100, 470, 500)
  tab.click("Hint")
  tab.click("Clear")
  tab.click("Undo")
  hold(tab, 547, 100, 547, 500)
  tab.reload()
  expect tab.is_visible("Sand flats") and tab.count(css(".hint")) == 1
  expect curtain_count(tab) == 1 and handles(tab, 1) == [470, 100, 470, 500]
}

test "only a round that's solved with no hint earns a pearl" {
  tab = open_tab("/")
  solve(tab, Round.jetty.puzzle())
  wait(3s)
  expect tab.is_visible("A pearl, for needing no hints")
  tab.click("Next round")
  tab.click("Hint")
  solve(tab, Round.sand_flats.puzzle())
  wait(3s)
  expect tab.is_visible("Next round") and not tab.is_visible("A pearl, for needing no hints")
  tab.reload()
  expect tab.is_visible("Round 1, solved with a pearl") and tab.is_visible("Round 2, solved")
  expect tab.texts(css(".round[aria-current=step]")) == ["3"]
}

test "two tabs keep each other's wins" {
  (one, other) = (open_tab("/"), open_round(2))
  solve(one, Round.jetty.puzzle())
  solve(other, Round.sand_flats.puzzle())
  expect one.texts(css(".round.solved")) == ["1", "2"]
}

test "a look at another round doesn't cost the board" {
  tab = open_round(2)
  tab.click("Add")
  tab.click("Round 3")
  tab.click("Round 2")
  expect curtain_count(tab) == 1 and handles(tab, 1) == [500, 180, 500, 480]
}

test "playing in a second tab doesn't cost the first its board" {
  one = open_round(2)
  one.click("Add")
  open_round(3).click("Add")
  one.reload()
  one.click("Round 2")
  expect curtain_count(one) == 1 and handles(one, 1) == [500, 180, 500, 480]
}

test "a hint still costs the pearl after a look at another round" {
  tab = open_tab("/")
  for button in ["Hint", "Round 2", "Round 1"] { tab.click(button) }
  solve(tab, Round.jetty.puzzle())
  expect tab.name_of(css(".round.solved")) == "Round 1, solved"
}

test "a hint in one tab costs the pearl in another" {
  (one, other) = (open_tab("/"), open_tab("/"))
  one.click("Hint")
  solve(other, Round.jetty.puzzle())
  wait(3s)
  expect other.name_of(css(".round.solved")) == "Round 1, solved"
  expect other.is_visible("Next round") and not other.is_visible("A pearl, for needing no hints")
}

test "winning a round leaves the next one as it was" {
  tab = open_round(2)
  for button in ["Add", "Round 1"] { tab.click(button) }
  solve(tab, Round.jetty.puzzle())
  tab.reload()
  expect tab.is_visible("Sand flats") and handles(tab, 1) == [500, 180, 500, 480]
}

test "boards outlast a change of round even if the browser can't save them" {
  tab = open_round(2)
  tab.set_storage_full(true)
  for button in ["Add", "Round 3", "Add", "Round 2"] { tab.click(button) }
  expect handles(tab, 1) == [500, 180, 500, 480]
}

test "a save that has nothing set aside is read, and its board is kept" {
  curtain = `{"from":{"x":470,"y":200},"to":{"x":470,"y":400}}`
  tab = open_blank_tab()
  tab.store(
    :local,
    "bookmark",
    `{"stage":{"round":"sand_flats"},"hints":[],"curtains":[` + curtain + `]}`,
  )
  tab.visit("/")
  for button in ["Round 3", "Round 2"] { tab.click(button) }
  expect handles(tab, 1) == [470, 200, 470, 400]
}

test "a save can't put a curtain on a fish, or add extra ones" {
  laid: List<Curtain> = [upright(547), upright(470), upright(720), upright(20)]
  tab = open_blank_tab()
  tab.store(:local, "bookmark", json.encode(Bookmark {
    stage: :round(:sand_flats),
    curtains: laid,
  }))

  tab.visit("/")
  expect curtain_count(tab) == 2 and handles(tab, 1)[0] == 470 and handles(tab, 2)[0] == 720
}

test "a save that can't be read starts at the first round" {
  tab = open_blank_tab()
  tab.store(:local, "bookmark", `{"stage":{"open_water":[{"curtains":90},1]}}`)
  tab.visit("/")
  expect tab.is_visible("Off the jetty")
}
