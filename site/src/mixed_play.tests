// Plays long, mixed runs against a plain model of the board. After every step, the page has to show
// the model's curtains and satisfy the referee.
import random { Rng }
import test_tabs { BrowserTab, css, role, wait }
import vectors { vec2 }

import ./curtain { Curtain }
import ./geometry { Spot, spot_of }
import ./player { address_of, leave_the_window, open_round, press_keys }
import ./puzzle { Puzzle }
import ./referee { Referee, meets_conditions }
import ./rounds { Round }
import ./slip { settled }
import ./viewport { Viewport, laptop, resize, upright_phone }

with test_tabs

type Step =
  | hold(from: Spot, to: Spot)
  | release
  | nudge(key: Text, times: Int)
  | pause
  | escape
  | focus_the_first
  | add
  | remove
  | undo
  | redo
  | clear
  | hint
  | reload
  | leave_the_window
  | turn_the_window
  | next_round
  | look_away
  | visit_the_draft
  | visit_a_link
  | share

type Hand = empty | pointer | keys

type Session {
  tab: BrowserTab,
  window: Viewport,
  round: Round,
  puzzle: Puzzle,
  laid: List<Curtain> = [],
  past: List<List<Curtain>> = [],
  future: List<List<Curtain>> = [],
  hand: Hand = :empty,
  is_pressed: Bool = false,

  // What the screen had after the last step, including a curtain that's held.
  shown: List<Curtain> = [],
}

fn Session.new(window: Viewport, round: Round) -> Session {
  Session { tab: open_round(round.number(), window: window), window, round, puzzle: round.puzzle() }
}

fn Session.is_won(self) -> Bool { meets_conditions(@puzzle, @laid) }

fn Session.play(edit self, steps: [Step]) {
  for step in steps {
    Log.line("{step}")
    @perform(step)
    referee = Referee(@tab, @window, @puzzle)
    @shown = referee.curtains
    if @hand == :empty { expect @shown == @laid } else { expect differ_by_one(@shown, @laid) }
    referee.expect_fair_play(@hand != :empty)
  }
}

fn Session.perform(edit self, step: Step) {
  before_the_keys = if @hand == :keys { some(@laid) } else { none }

  // Any step that isn't named here has to keep a move by the keys, and drop a drag.
  match step {
    :hold(_, _) | :release | :nudge(_, _) | :pause | :escape | :clear | :turn_the_window => {}
    :hint => if @hand == :keys { @let_go() }
    :focus_the_first => @play([:release, :pause])
    else => @empty_hand()
  }

  match step {
    :hold(from, to) => @hold(from, to)
    :release => @release()
    :nudge(key, times) => {
      for _ in 0..times { @tab.press(key) }
      if @hand == :empty and @laid.size > 0 and not @is_won() { @hand = :keys }
    }
    :pause => {
      wait(1300ms)
      if @hand == :keys { @let_go() }
    }
    :escape => {
      @tab.press("escape")
      @hand = :empty
    }
    :focus_the_first => if @laid.size > 0 and not @is_won() { @tab.focus(css("#curtain-1")) }
    :add => if @press("n") and @laid.size < @puzzle.solution.size { @see_count_change(1) }
    :remove => if @press("delete") and @laid.size > 0 { @see_count_change(-1) }
    :undo => if @press("ctrl+z") and before_the_keys != @laid and @past.pop() is some(earlier) {
      @future.push(replace(edit @laid, earlier))
    }
    :redo => if @press("ctrl+shift+z") and @future.pop() is some(later) {
      @past.push(replace(edit @laid, later))
    }
    :clear => {
      is_refused = @is_won() or @laid.is_empty()
      expect @tab.is_disabled("Clear") == is_refused
      if is_refused { return }
      @tab.press_in("Clear", "enter")
      @empty_hand()
      if not @is_won() { @change_to([]) }
    }
    :hint => @tab.press("h")
    :reload => {
      @tab.reload()
      if @is_won() { @start(@round.next() else @round) } else { @forget_moves() }
    }
    :leave_the_window => leave_the_window(@tab)
    :turn_the_window => {
      @release()
      @window = if @window == laptop { upright_phone } else { laptop }
      resize(@tab, @window)
    }
    :next_round => {
      @start(@round.next() else :jetty)
      @choose(@round)
    }
    :look_away => {
      @choose(@round.next() else :jetty)
      @come_back()
    }
    :visit_the_draft => {
      @tab.press_in("Make a school", "enter")
      press_keys(@tab, "s n left")
      @come_back()
    }
    :visit_a_link => {
      @tab.visit(address_of("Four corners"))
      press_keys(@tab, "n left")
      @come_back()
    }
    :share => {
      @tab.press_in(role(:button, "Share"), "enter")
      @tab.press("escape")
    }
  }
}

fn Session.come_back(edit self) {
  @choose(@round)
  if @is_won() { @start(@round) } else { @forget_moves() }
}

fn Session.choose(self, round: Round) {
  @tab.press_in(css(".round:nth-child({round.number()})"), "enter")
}

// Returns whether the board is open to change.
fn Session.press(self, key: Str) -> Bool {
  @tab.press(key)
  not @is_won()
}

fn Session.hold(edit self, from: Spot, to: Spot) {
  @release()
  @empty_hand()

  // The result's card covers the water.
  if @tab.is_visible(css(".result")) { return }
  (start, end) = (@window.turned(from), @window.turned(to))
  @tab.point_at(css("#water"), start.x, start.y)
  @tab.pointer_down()
  @tab.point_at(css("#water"), end.x, end.y)
  @is_pressed = true

  // With no curtains left, a press has to be near one to take hold.
  is_holding = @tab.is_visible(css("#water.holding"))
  is_aimed = @laid.any(it => [spot_of(it.from), middle_of(it), spot_of(it.to)].has(from))
  if @is_won() or is_aimed or @laid.size < @puzzle.solution.size { expect is_holding != @is_won() }
  if is_holding { @hand = :pointer }
}

fn Session.release(edit self) {
  if @is_pressed { @tab.pointer_up() }
  @is_pressed = false
  if @hand == :pointer { @let_go() }
}

// This keeps a move by the keys, but drops a drag that hasn't been finished.
fn Session.empty_hand(edit self) {
  if @hand == :keys { @let_go() } else { @hand = :empty }
}

// Where a curtain slips to is the one answer that the model takes from the game.
fn Session.let_go(edit self) {
  @hand = :empty
  rests = @shown.filter_map(curtain => settled(@puzzle.school, curtain, @puzzle.solution))
  if rests.size == @shown.size { @change_to(rests) }
}

// The page chooses which curtain comes or goes, and has to leave the others alone.
fn Session.see_count_change(edit self, change: Int) {
  next = Referee(@tab, @window, @puzzle).curtains
  expect next.size == @laid.size + change and differ_by_one(next, @laid)
  @change_to(next)
}

fn Session.change_to(edit self, take next: List<Curtain>) {
  if next == @laid { return }
  @past.push(replace(edit @laid, next))
  @future = []
}

fn Session.start(edit self, round: Round) {
  @round = round
  @puzzle = round.puzzle()
  @laid = []
  @forget_moves()
}

fn Session.forget_moves(edit self) {
  @past = []
  @future = []
  @hand = :empty
}

fn middle_of(curtain: Curtain) -> Spot { spot_of(curtain.from).mix(spot_of(curtain.to), 0.5) }

// At most one curtain has been added, removed or moved.
fn differ_by_one(a: [Curtain], b: [Curtain]) -> Bool {
  if a.size < b.size { return differ_by_one(b, a) }
  for i in 0..a.size {
    if without(a, i) == b or (a.size == b.size and without(a, i) == without(b, i)) { return true }
  }

  a.is_empty()
}

fn without(curtains: [Curtain], index: Int) -> List<Curtain> {
  curtains[..index].list() + curtains[index + 1..]
}

// One thing that a player might do next. It may leave a curtain in the hand.
fn Session.any_move(self, edit rng: Rng) -> List<Step> {
  match rng.below(26) {
    0..=5 => [@any_hold(edit rng), :release]
    6..=8 => [@any_hold(edit rng)]
    9..=11 => [any_nudge(edit rng)]
    12 => [any_nudge(edit rng), [Step.pause, :leave_the_window, :look_away][rng.below(3)]]
    13 => [:add]
    14 => [:focus_the_first, :add]
    15 => [:remove]
    16 | 17 => [:undo]
    18 => [:undo, :undo, :redo]
    19 => [:redo]
    20 => [:reload]
    21 => [:reload, :look_away]
    22 => [:turn_the_window]
    23 | 24 => [[Step.escape, :hint, :pause, :clear, :next_round][rng.below(5)]]
    else => @way_to_win()
  }
}

// A drag may end outside the water.
fn Session.any_hold(self, edit rng: Rng) -> Step {
  to = vec2(F64(rng.between(-15, 1015)), F64(rng.between(-15, 675)))
  if @laid.is_empty() or rng.below(2) == 0 {
    return :hold(vec2(F64(rng.between(15, 985)), F64(rng.between(15, 645))), to)
  }

  curtain = @laid[rng.below(@laid.size)]
  :hold([spot_of(curtain.from), middle_of(curtain), spot_of(curtain.to)][rng.below(3)], to)
}

fn any_nudge(edit rng: Rng) -> Step {
  key = ["left", "right", "up", "down", "q", "e"][rng.below(6)]
  :nudge(key, rng.between(1, 6))
}

fn Session.way_to_win(self) -> List<Step> {
  var steps: List<Step> = [:clear]
  for it in @puzzle.solution { steps += [:hold(spot_of(it.from), spot_of(it.to)), :release] }

  steps
}

fn play_at_random(window: Viewport, round: Round, seed: Int) {
  var session = Session(window, round), rng = random.new(seed)
  for _ in 0..40 {
    steps = session.any_move(edit rng)
    session.play(steps)
  }

  // Whatever has happened, the school can still be parted.
  steps = session.way_to_win()
  session.play(steps)
  expect session.is_won()
}

test "the rules hold through mixed play in an early round" {
  set_time_limit(5m)
  play_at_random(laptop, :sand_flats, 1)
}

test "the rules hold through mixed play with mates, starting on a phone" {
  set_time_limit(5m)
  play_at_random(upright_phone, :kelp, 2)
}

test "the rules hold through mixed play with mates and equal head counts" {
  set_time_limit(5m)
  play_at_random(laptop, :wreck, 3)
}

const interruptions: List<Step> = [
  :release, :nudge("e", 1), :pause, :escape, :add, :remove, :undo, :redo, :clear, :hint, :reload,
  :leave_the_window, :turn_the_window, :look_away, :visit_the_draft, :visit_a_link, :share,
  :next_round,
]

test "no step leaves a held curtain resting on a fish" {
  set_time_limit(5m)

  // In round 2, Add lays a curtain down x = 500, and either of these takes it onto a fish.
  onto_a_fish = each(Step.hold(vec2(500.0, 330.0), vec2(540.0, 330.0)), Step.nudge("right", 5))
  var session = Session(laptop, :sand_flats)
  for step in interruptions {
    session.play([:add, onto_a_fish])
    expect session.tab.is_visible(css(".startle"))
    session.play([step, :release, :pause, :clear])
    if session.window.is_tall() { session.play([:turn_the_window]) }
  }
}

test "no step loses a move by the keys, unless it's meant to take the move back" {
  set_time_limit(5m)
  var session = Session(laptop, :sand_flats)
  for step in interruptions {
    session.play([:add, :nudge("left", 3), step, :pause, :clear])
    if session.window.is_tall() { session.play([:turn_the_window]) }
  }
}

test "no step leaves the focus on one curtain and the keys on another" {
  set_time_limit(5m)
  var session = Session(laptop, :coral)
  for step in interruptions {
    session.play([:add, :add, :focus_the_first])
    expect session.tab.count(css(".curtain.selected:focus")) == 1
    session.play([step, :undo, :clear])
  }
}

test "a reload straight after each kind of change keeps that change" {
  set_time_limit(5m)
  var session = Session(laptop, :sand_flats)
  changes: List<List<Step>> = [
    [:add],
    [:hold(vec2(500.0, 330.0), vec2(720.0, 330.0)), :release],
    [:nudge("left", 1), :pause],
    [:add, :undo],
    [:add, :undo, :redo],
    [:remove],
    [:clear],
    [:add, :next_round],
  ]
  for steps in changes { session.play(steps + [:reload]) }
}
