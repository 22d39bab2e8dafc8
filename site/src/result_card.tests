import test_tabs { css, open_tab, wait }

import ./player {
  address_of, curtain_count, drag, handles, hold, is_solved, open_round, solve, win_four_corners,
}
import ./rounds { Round }

with test_tabs

test "an arrangement that isn't the hidden one wins, once it's let go" {
  tab = open_tab("/")
  hold(tab, 150, 20, 600, 500)
  expect tab.is_visible("None is mixed") and not is_solved(tab)
  tab.pointer_up()
  expect is_solved(tab)
  wait(3s)
  expect tab.texts(css(".result h2")) == ["All 18 counted!"]
  expect tab.is_visible("9 snapper and 9 wrasse.")
}

test "a solved school can't be disturbed, and playing again brings it back" {
  tab = open_tab("/")
  solve(tab, Round.jetty.puzzle())
  drag(tab, 748, 546, 748, 200)
  expect is_solved(tab) and handles(tab, 1) == [308, 208, 748, 546]
  wait(3s)
  tab.click("Play again")
  expect curtain_count(tab) == 0 and not is_solved(tab) and not tab.is_visible("Play again")
}

test "the result doesn't follow a player who leaves before it appears" {
  tab = open_tab("/")
  solve(tab, Round.jetty.puzzle())
  tab.click("Round 3")
  wait(4s)
  expect not tab.is_visible("Play again") and not is_solved(tab)
}

test "parting the kinds isn't enough if the counts differ, or a pair is split" {
  tab = open_round(5)
  drag(tab, 423, 188, 627, 518)
  drag(tab, 73, 451, 900, 330)
  expect tab.is_visible("None is mixed") and not is_solved(tab)
  drag(tab, 900, 330, 761, 176)
  expect is_solved(tab)
  tab.click("Round 7")
  drag(tab, 655, 259, 177, 550)
  drag(tab, 150, 110, 900, 470)
  expect tab.texts(css(".condition small")) == ["None is mixed", "2 of 3 pairs"]
  expect not is_solved(tab)
}

test "all twelve rounds can be won, one after another" {
  set_time_limit(5m)
  tab = open_tab("/")
  for round in Round.all {
    expect tab.texts(css(".slate hgroup > *")) == ["Round {round.number()} of 12", round.title]
    solve(tab, round.puzzle())
    wait(3s)
    expect tab.texts(css(".result h2")) == ["All {round.fish} counted!"]
    if round != :drop_off { tab.click("Next round") }
  }

  expect tab.is_visible("12 snapper, 9 wrasse and 9 bream.")
  tab.click("On to open water")
  expect tab.is_visible("In open water")
}

test "the snapper swim off to the left together, and the wrasse to the right" {
  tab = open_tab("/")
  solve(tab, Round.jetty.puzzle())
  expect tab.count(css(".swim-off[style*=' -1100px'] > [style*='scale: -1'] > .snapper")) == 9
  expect tab.count(css(".swim-off[style*=' 1100px'] > [style*='scale: 1'] > .wrasse")) == 9
}

test "a made school's result leads on to the first round that isn't solved" {
  tab = open_round(3)
  solve(tab, Round.seagrass.puzzle())
  tab.click("Round 1")
  solve(tab, Round.jetty.puzzle())
  tab.visit(address_of("Four corners"))
  win_four_corners(tab)
  wait(3s)
  tab.click("On to the rounds")
  expect tab.texts(css(".slate hgroup > *")) == ["Round 2 of 12", "Sand flats"]
}
