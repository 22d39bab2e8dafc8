// Every place here is as the screen shows it. On end, the water is 660 across and 1000 down.
import test_tabs { BrowserTab, css }

import ./player { drag }
import ./ruler { Layout, Ruler }

with test_tabs

fn floats(tab: BrowserTab) -> List<Int> {
  Ruler(tab).places(".float").flat_map(it => [it.x.to_int_clamped(), it.y.to_int_clamped()])
}

test "each key moves a curtain the way that the help says, however the water stands" {
  tab = each(Layout.wide, Layout.tall).open_round(2)
  drag(tab, 30, 100, 30, 500)
  for (key, expected) in [
    ("left", [22, 100, 22, 500]),
    ("right", [38, 100, 38, 500]),
    ("up", [30, 92, 30, 492]),
    ("down", [30, 108, 30, 508]),
    ("e", [35, 100, 25, 500]),
    ("q", [25, 100, 35, 500]),
  ] {
    tab.press(key)
    expect floats(tab) == expected
    tab.press("escape")
  }
}
