import test_tabs { css, open_tab }

import ./player { numbers_in }
import ./rounds { Round }

with test_tabs

test "each fish of the chosen round is drawn in its place, as its own kind" {
  tab = open_tab("/")
  tab.click("Round 4")
  expect tab.count(css("#water .fish")) == 21
  for i, fish in Round.coral.puzzle().school {
    drawn = "#water .fish:nth-child({i + 1})"
    expect numbers_in(tab, drawn, "transform") == [F64(fish.at.x), F64(fish.at.y)]
    expect tab.count(css("{drawn} .{fish.kind.name}")) == 1
  }
}
