// Following a hint roughly wins, even where the fish leave room for nothing but the hint.
import test_tabs { BrowserTab, css, open_tab, wait }

import ./draft { Draft }
import ./helpers { slant, tight }
import ./player {
  address_of, conditions, drag, handles, is_solved, open_on_phone, press_keys, touch,
}
import ./viewport { desktop, resize, sideways_phone, upright_phone }

with test_tabs

fn open_on_desktop(draft: Draft) -> BrowserTab {
  tab = open_tab(address_of("Reef", draft: draft))
  resize(tab, desktop)
  tab
}

test "a drag down Tight, up to 19 units from its hint, slips onto the hint and earns the pearl" {
  set_time_limit(3m)
  (tab, x) = (open_on_desktop(tight()), each(484..=522))
  drag(tab, x, 100, x, 560)
  expect handles(tab, 1) == [503, 100, 503, 560]
  wait(3s)
  expect tab.is_visible("A pearl, for needing no hints")
}

test "a drag across Tight's hint wins, whether or not the hint is showing" {
  (tab, shows_hint) = (open_on_desktop(tight()), each(false, true))
  if shows_hint { tab.click("Hint") }
  drag(tab, 495, 100, 510, 560)
  wait(3s)
  expect is_solved(tab) and tab.is_visible("A pearl, for needing no hints") != shows_hint
}

test "a drag that's clear of Tight's fish stays where it's let go" {
  tab = open_on_desktop(tight())
  drag(tab, 450, 100, 450, 560)
  expect handles(tab, 1) == [450, 100, 450, 560] and conditions(tab) == ["1 is still mixed"]
}

test "a finger wins Tight, either way up" {
  window = each(sideways_phone, upright_phone)
  tab = open_on_phone(address_of("Reef", draft: tight()), window)
  touch(tab, [(500, 100), (500, 560)])
  expect is_solved(tab)
}

test "slow presses of one key win Tight by the fifth" {
  tab = open_on_desktop(tight())
  tab.press("n")
  expect handles(tab, 1) == [450, 180, 450, 480]
  for _ in 0..5 {
    tab.press("right")
    wait(2s)
  }

  expect is_solved(tab) and handles(tab, 1) == [503, 180, 503, 480]
}

test "a drag near Slant's hint wins, in either direction" {
  (x1, y1, x2, y2) = each((205, 95, 795, 555), (200, 110, 800, 560), (800, 545, 200, 105))
  tab = open_on_desktop(slant())
  drag(tab, x1, y1, x2, y2)
  expect is_solved(tab)
}

test "the keys can turn a curtain to Slant's hint, and slide it in" {
  tab = open_on_desktop(slant())
  tab.press("n")
  press_keys(tab, "q", times: 35)
  [x1, y1, x2, y2] = handles(tab, 1) else panic("a curtain has two floats")

  // The hint passes through (500, 325), and falls by 3 in 4.
  gap = (y1 + y2) / 2 - (325 + ((x1 + x2) / 2 - 500) * 3 / 4)
  for _ in 0..gap.abs() / 8 {
    tab.press(if gap > 0 { "up" } else { "down" })
  }

  expect tab.count(css(".startle")) > 0
  wait(2s)
  expect is_solved(tab)
}
