// The examples in README.md work as they're written. commands.tests has the one for the keys.
import test_tabs { open_tab, wait }

import ./player { conditions, drag, hold, open_draft, press_at, share, title }

with test_tabs

test "a drag from between the two fish at the top left wins round 1" {
  tab = open_tab("/")
  hold(tab, 187, 86, 660, 520)
  expect conditions(tab) == ["None is mixed"]
  tab.pointer_up()
  wait(3s)
  expect tab.is_visible("All 18 counted!")
}

test "a snapper, a bream and a curtain make a school that a friend can open and win" {
  maker = open_draft()
  press_at(maker, 250, 330)
  maker.click("Bream")
  press_at(maker, 750, 330)
  maker.click("Curtain")
  drag(maker, 500, 100, 500, 560)
  expect maker.is_visible("Your school is parted, and it's ready to share.")

  friend = open_tab(share(maker), browser: "friend")
  expect title(friend) == "A school"
  drag(friend, 400, 100, 600, 560)
  wait(3s)
  expect friend.is_visible("All 2 counted!")
}
