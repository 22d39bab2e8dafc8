// Two tabs wander between schools. Whichever arrives at one has to find it as it was last played.
import test_tabs { BrowserTab, css }

import ./player { curtain_count, handles, open_round }

with test_tabs

// Add can't win any of these rounds.
type RoundNumber = Int where 2 <= it <= 4
type Step = add | remove | undo | hint | reload | go_to(RoundNumber)

data Sight { floats: List<List<Int>> = [], hints: Int = 0 }

fn sight_of(tab: BrowserTab) -> Sight {
  floats = List.filled_by(curtain_count(tab), i => handles(tab, i + 1))
  Sight { floats, hints: tab.count(css(".hint")) }
}

fn title_of(tab: BrowserTab) -> Text { tab.texts(css(".slate h2"))[0] }

fn perform(tab: BrowserTab, step: Step) {
  match step {
    :add => tab.press("n")
    :remove => tab.press("delete")
    :undo => tab.press("ctrl+z")
    :hint => tab.press("h")
    :reload => tab.reload()
    :go_to(number) => tab.click("Round {number}")
  }
}

test "no curtain or hint is lost, wherever two tabs go" (steps: List<(Bool, Step)>) {
  set_time_limit(3m)
  (one, other) = (open_round(2), open_round(3))
  var played = Map<Text, Sight>()
  for (is_first, step) in steps {
    tab = if is_first { one } else { other }
    (old_title, old_sight) = (title_of(tab), sight_of(tab))
    perform(tab, step)
    (title, sight) = (title_of(tab), sight_of(tab))
    last = played.get(title) else Sight {}
    if step == :reload or title != old_title {
      expect sight == last
    } else if sight != old_sight {
      expect sight.hints >= last.hints
      played[title] = sight
    }
  }
}
