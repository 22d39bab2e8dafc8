// Two tabs wander between schools. Whichever arrives at one has to find it as it was last played.
import random { Rng }
import test_tabs { BrowserTab, css }

import ./player { curtain_count, handles, open_round, title }

with test_tabs

type Step = add | remove | undo | hint | reload | go_to(Int)

// Add can't win any of these rounds.
fn any_step(edit rng: Rng) -> Step {
  steps = [Step.add, :add, :remove, :undo, :hint, :reload, :go_to(2), :go_to(3), :go_to(4)]
  steps[rng.below(steps.size)]
}

data Sight { floats: List<List<Int>> = [], hints: Int = 0 }

fn sight_of(tab: BrowserTab) -> Sight {
  floats = List.filled_by(curtain_count(tab), i => handles(tab, i + 1))
  Sight { floats, hints: tab.count(css(".hint")) }
}

fn perform(tab: BrowserTab, step: Step) {
  match step {
    :add => tab.press("n")
    :remove => tab.press("delete")
    :undo => tab.press("ctrl+z")
    :hint => tab.press("h")
    :reload => tab.reload()
    :go_to(number) => tab.click("Round {number}")
  }
}

test "no curtain or hint is lost, wherever two tabs go" {
  set_time_limit(3m)
  (one, other) = (open_round(2), open_round(3))
  var played = Map<Text, Sight>(), rng = random.new(each(1, 2))
  for _ in 0..80 {
    (tab, step) = ([one, other][rng.below(2)], any_step(edit rng))
    Log.line("{step} in tab {tab.number}")
    (old_title, old_sight) = (title(tab), sight_of(tab))
    perform(tab, step)
    (new_title, sight) = (title(tab), sight_of(tab))
    last = played.get(new_title) else Sight {}
    if step == :reload or new_title != old_title {
      expect sight == last
    } else if sight != old_sight {
      expect sight.hints >= last.hints
      played[new_title] = sight
    }
  }
}
