import test_tabs { BrowserTab, css }

import ./player { choose_supply, open_four_corners, open_round, press_at }

with test_tabs

const ready = "Your school is parted, and it's ready to share."
const asking = "Drag across the water to lay the curtains that part your school."

fn speech(tab: BrowserTab) -> Text { tab.texts(css(".speech"))[0] }

test "with the Curtain tool, the diver says when the draft is ready to share" {
  tab = open_four_corners()
  expect speech(tab).starts_with("Press the water to place a snapper")
  choose_supply(tab, each("As laid", "4"))
  tab.click("Curtain")
  expect speech(tab) == ready
  press_at(tab, 350, 330)
  tab.click("Remove")
  expect speech(tab) == asking
  tab.click("Undo")
  expect speech(tab) == ready

  // Empty water has nothing mixed, but can't be shared.
  tab.click("Start over")
  expect speech(tab) == asking
}

test "the diver doesn't call a draft ready if it provides too few curtains" {
  tab = open_four_corners()
  tab.click("Curtain")
  choose_supply(tab, "1")
  expect speech(tab) == "Provide more curtains, or part your school with fewer."
  choose_supply(tab, "2")
  expect speech(tab) == ready
}

test "before any curtain, the diver gives the round's conditions" {
  (round, briefing) = each(
    (1, "I can't count this jumble! Drag across the water to part the kinds."),
    (5, "This time, every group has to have the same number of fish."),
    (7, "Fish that share a heart are mates. Don't come between them."),
    (10, "I need equal groups this time, and no mates divided."),
  )
  expect speech(open_round(round)) == briefing
}
