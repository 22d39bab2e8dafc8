// Makes drafts at random against a plain model, which takes its rules from README.md and never
// from `Draft`. After every step, the page has to show the model's draft and satisfy the referee.
import random { Rng }
import test_tabs { BrowserTab, css, wait }

import ./conditions { HeadCounts }
import ./curtain { Curtain, Point }
import ./fish { Fish, Kind }
import ./helpers { at, corner_curtains, corner_fish }
import ./player {
  choose_supply, described, drag, fish_shown, open_four_corners, press_at, provided,
}
import ./referee { Referee, touches }
import ./viewport { Viewport, laptop, upright_phone }

with test_tabs

data Model {
  school: List<Fish> = [],
  head_counts: HeadCounts = :free,
  curtains: List<Curtain> = [],
  supply: Text = "As laid",
}

fn Model.has_room(self, fish: Fish, moving: Int) -> Bool {
  for i, other in @school {
    if i != moving and fish.at.squared_distance(other.at) < 3600 { return false }
  }

  60 <= fish.at.x <= 940 and 60 <= fish.at.y <= 600 and not @curtains.any(it => touches(it, fish))
}

fn Model.unpair(edit self, index: Int) {
  pair = copy @school[index].pair
  for edit fish in @school {
    if fish.pair == pair { fish.pair = none }
  }
}

type Step =
  | place(Kind, Point)
  | drag(Int, to: Point)
  | nudge(Int)
  | remove(Int)
  | pair(Int, Int)
  | drag_curtain(from: Point, to: Point)
  | switch_head_counts
  | provide(Text)
  | start_over
  | undo
  | redo
  | reload
  | look_away

type Session {
  tab: BrowserTab,
  window: Viewport,
  model: Model,
  past: List<Model> = [],
  future: List<Model> = [],
}

fn Session.referee(self) -> Referee {
  Referee.of_draft(@tab, @window, @model.school, @model.head_counts)
}

// Takes the step on the page, and gives what the draft should become.
fn Session.perform(edit self, step: Step) -> Model {
  var next = @model
  match step {
    :place(kind, place) => {
      @tab.click(kind.title())
      press_at(@tab, place.x, place.y)
      fish = Fish { kind, at: place }
      if next.has_room(fish, -1) { next.school.push(fish) }
    }
    :drag(i, to) => {
      @tab.click("Pair")
      drag(@tab, next.school[i].at.x, next.school[i].at.y, to.x, to.y)
      if next.has_room(Fish { ..next.school[i], at: to }, i) { next.school[i].at = to }
    }
    :nudge(i) => {
      @tab.press_in(css("#fish-{i + 1}"), if @window.is_tall() { "down" } else { "right" })
      wait(1300ms)
      to = at(next.school[i].at.x + 10, next.school[i].at.y)
      if next.has_room(Fish { ..next.school[i], at: to }, i) { next.school[i].at = to }

      // This ends the run of keys.
      @tab.press("escape")
    }
    :remove(i) => {
      @tab.press_in(css("#fish-{i + 1}"), "delete")
      next.unpair(i)
      _ = next.school.remove(i)
    }
    :pair(i, j) => {
      for button in ["Curtain", "Pair"] { @tab.click(button) }
      (a, b) = (copy next.school[i], copy next.school[j])
      for fish in [a, b] { press_at(@tab, fish.at.x, fish.at.y) }
      if i != j and a.pair is not none and a.pair == b.pair {
        next.unpair(i)
      } else if i != j and a.kind == b.kind and a.pair is none and b.pair is none {
        number = 1 + (next.school.filter_map(it => it.pair).max() else 0)
        for k in [i, j] { next.school[k].pair = number }
      }
    }
    :drag_curtain(from, to) => {
      @tab.click("Curtain")
      drag(@tab, from.x, from.y, to.x, to.y)

      // Where a curtain comes to rest is left to the page. The referee sees that it's off the fish.
      next.curtains = @referee().curtains
    }
    :switch_head_counts => {
      @tab.click("Equal head counts")
      next.head_counts = if next.head_counts == :free { :equal } else { :free }
    }
    :provide(choice) => {
      choose_supply(@tab, choice)
      next.supply = choice
    }
    :start_over => if next != Model {} {
      @tab.click("Start over")
      next = Model {}
    }
    :undo => {
      @tab.press("ctrl+z")
      if @past.pop() is some(earlier) { @future.push(replace(edit @model, earlier)) }
      return @model
    }
    :redo => {
      @tab.press("ctrl+shift+z")
      if @future.pop() is some(later) { @past.push(replace(edit @model, later)) }
      return @model
    }
    :reload => {
      @tab.reload()
      @past = []
      @future = []
    }
    :look_away => for button in ["Round 12", "Add", "Undo", "Make a school"] { @tab.click(button) }
  }

  next
}

// A press or a drop that's very near a fish would take hold of it, or not count as a drag.
fn Session.any_place(self, edit rng: Rng) -> Point {
  loop {
    place = at(rng.between(20, 980), rng.between(20, 640))
    if @model.school.all(fish => fish.at.squared_distance(place) > 35 * 35) { return place }
  }
}

fn Session.any_steps(self, edit rng: Rng) -> List<Step> {
  place = @any_place(edit rng)
  if @model.school.is_empty() { return [:place(:bream, place)] }

  (i, j) = (rng.below(@model.school.size), rng.below(@model.school.size))
  alike = @model.school.find_last_where(it => it.kind == @model.school[i].kind) else j
  match rng.below(22) {
    0..=3 => [:place(Kind.all[rng.below(3)], place)]
    4..=6 => [:drag(i, place)]
    7 | 8 => [:nudge(i)]
    9 => [:remove(i)]
    10 => [:pair(i, j)]
    11 | 12 => [:pair(i, alike)]
    13 | 14 => [:drag_curtain(place, @any_place(edit rng))]
    15 => [:switch_head_counts]
    16 => [:start_over, :undo]
    17 | 18 => [:undo, :undo, :redo]
    19 | 20 => [:provide(["As laid", "1", "2", "3", "4", "5"][rng.below(6)])]
    else => [[Step.reload, :look_away][rng.below(2)]]
  }
}

test "the rules hold through mixed making, on a desktop and on a phone" {
  set_time_limit(5m)
  (window, seed) = each((laptop, 1), (upright_phone, 2))
  tab = open_four_corners(window: window)
  model = Model { school: corner_fish, head_counts: :equal, curtains: corner_curtains }
  var session = Session { tab, window, model }, rng = random.new(seed)
  for _ in 0..50 {
    steps = session.any_steps(edit rng)
    for step in steps {
      Log.line("{step}")
      next = session.perform(step)
      if next != session.model {
        session.past.push(replace(edit session.model, next))
        session.future = []
      }

      referee = session.referee()
      expect referee.curtains == session.model.curtains and provided(tab) == session.model.supply
      expect tab.is_disabled("Undo") == session.past.is_empty()
      referee.expect_fair_play(false)
    }
  }

  tab.reload()
  expect fish_shown(tab) == described(session.model.school)
}
