// Holds what the page shows to the brief's rules. It takes the curtains from the screen, and works
// out the rest by itself, so it must never call the game's own geometry, census or conditions.
import test_tabs { BrowserTab, css }
import vectors { vec2 }

import ./conditions { HeadCounts }
import ./curtain { Curtain, Point }
import ./fish { Fish, Kind }
import ./geometry { Spot }
import ./helpers { level, upright }
import ./player { curtains_left, hold, numbers_in, open_round }
import ./puzzle { Puzzle }
import ./rounds { Round }
import ./ruler { Area, Ruler }
import ./viewport { Viewport, laptop }

pub type Referee {
  tab: BrowserTab,
  window: Viewport,
  ruler: Ruler,
  school: List<Fish>,
  head_counts: HeadCounts,

  // A draft has none.
  puzzle: Puzzle?,
  pub readonly curtains: List<Curtain>,
}

pub fn Referee.new(tab: BrowserTab, window: Viewport, puzzle: Puzzle) -> Referee {
  Referee { ..Referee.of_draft(tab, window, puzzle.school, puzzle.head_counts), puzzle }
}

pub fn Referee.of_draft(
  tab: BrowserTab,
  window: Viewport,
  school: [Fish],
  head_counts: HeadCounts,
) -> Referee {
  ruler = Ruler(tab)
  floats = ruler.places(".float").map(place => {
    at = window.turned(place)
    Point { x: at.x.to_int_clamped(), y: at.y.to_int_clamped() }
  })

  curtains =
    List.filled_by(floats.size / 2, i => Curtain { from: floats[2 * i], to: floats[2 * i + 1] })
  Referee { tab, window, ruler, school, head_counts, puzzle: none, curtains }
}

// A curtain that's held may be on a fish, and doesn't win yet.
pub fn Referee.expect_fair_play(self, is_holding: Bool) {
  provided = @puzzle?.solution.size else 5
  expect @curtains.size <= provided
  expect curtains_left(@tab)
    == "{provided - @curtains.size} of {provided.with_noun("curtain")} left"

  touched = @school.filter(fish => @curtains.any(curtain => touches(curtain, fish)))
  expect is_holding or touched.is_empty()
  expect @ruler.places(".startle") == touched.map(fish => @on_screen(fish))

  // If a curtain has the focus, it's the one that the keys act on.
  expect @tab.count(css(".curtain:focus:not(.selected)")) == 0

  @expect_slate()
  @expect_tints()
  has_won = not is_holding and @puzzle is some(it) and meets_conditions(it, @curtains)
  expect @tab.count(css(".fish.leaving")) == if has_won { @school.size } else { 0 }
  if has_won { return }

  @expect_still_fish()
  @expect_tags()
  @expect_ties()
}

pub fn meets_conditions(puzzle: Puzzle, curtains: [Curtain]) -> Bool {
  groups = groups_of(puzzle.school, curtains)
  groups.all(group => is_pure(group))
    and (puzzle.head_counts == :free or are_equal(groups))
    and not pairs_of(puzzle.school).any(pair => is_cut(curtains, pair))
}

fn Referee.expect_still_fish(self) {
  drawn = @ruler.middles(".fish-art")
  expect drawn.size == @school.size

  // A drawing isn't quite symmetrical.
  for i, fish in @school { expect (drawn[i] - @on_screen(fish)).length() < 3.0 }
}

fn Referee.expect_tags(self) {
  groups = groups_of(@school, @curtains)
  tags = @ruler.middles(".tag rect")
  expect tags.map(tag => sides(@curtains, @window.turned(tag)))
    == groups.map(group => sides(@curtains, spot(group[0].at)))

  var numbers = List<Text>(), marks = List<Text>()
  for i, group in groups {
    tag = ".tag:nth-child({i + 1})"
    for place, kind in Kind.all.filter(kind => count(group, kind) > 0) {
      numbers.push("{count(group, kind)}")
      marks.push("{tag} .dot-{kind.name}:nth-of-type({place + 1})")
    }

    if is_pure(group) { marks.push("{tag} .tick") }
  }

  expect @tab.texts(css(".tag text")) == numbers
  expect marks.is_empty() or @tab.count(css(marks.join(", "))) == marks.size
  expect @tab.count(css(".tag circle, .tick")) == marks.size
}

fn Referee.expect_tints(self) {
  (groups, washes) = (groups_of(@school, @curtains), @ruler.areas(".wash"))
  expect washes.size == groups.size
  expect @tab.count(css(".tints.bare")) == if @curtains.is_empty() { 1 } else { 0 }
  for i, group in groups {
    corners = corners_round(@curtains, group[0])
    expect washes[i].matches(Area.around(corners.map(corner => @window.turned(corner))))

    (snapper, wrasse, bream) = (share(group, :snapper), share(group, :wrasse), share(group, :bream))
    dyes = [
      225 * snapper + 0 * wrasse + 165 * bream,
      45 * snapper + 215 * wrasse + 215 * bream,
      175 * snapper + 95 * wrasse + 65 * bream,
    ]
    tint = ".tint:nth-child({i + 1}){if is_pure(group) { ":not(.mixed)" } else { ".mixed" }}"
    expect numbers_in(@tab, tint, "fill") == dyes.map(dye => F64(dye / (snapper + wrasse + bream)))
  }
}

fn Referee.expect_ties(self) {
  for (tie, is_broken) in [(".tie.cut", true), (".tie:not(.cut)", false)] {
    pairs = pairs_of(@school).filter(pair => is_cut(@curtains, pair) == is_broken)

    // Each tie has a cord, and then a heart.
    drawn = @ruler.areas("{tie} > *")
    expect drawn.size == 2 * pairs.size
    for i, (a, b) in pairs {
      between = Area.around([@on_screen(a), @on_screen(b)])
      expect drawn[2 * i].matches(between) and drawn[2 * i + 1].holds(between.middle())
    }
  }
}

fn Referee.expect_slate(self) {
  (groups, pairs) = (groups_of(@school, @curtains), pairs_of(@school))
  mixed = groups.count(group => not is_pure(group))
  var lines: List<(Text, Bool)> = [
    match mixed {
      0 => ("None is mixed", true)
      1 => ("1 is still mixed", false)
      else => ("{mixed} are still mixed", false)
    },
  ]
  if @head_counts == :equal {
    sizes = groups.map(group => group.size).sorted().map(size => "{size}")
    words = if sizes.is_empty() { "No fish yet" } else { "Now {sizes.join(", ")}" }
    lines.push((words, are_equal(groups)))
  }

  whole = pairs.count(pair => not is_cut(@curtains, pair))
  if pairs.size > 0 {
    lines.push(("{whole} of {pairs.size} pairs", whole == pairs.size))
  }

  expect @tab.texts(css(".condition small")) == lines.map(line => line.0)
  expect @tab.texts(css(".met small")) == lines.filter(line => line.1).map(line => line.0)

  sorted = groups.filter(group => is_pure(group)).flat_map(group => group)
  kinds = Kind.all.filter(kind => count(@school, kind) > 0)
  expect @tab.texts(css(".tally .count"))
    == kinds.map(kind => "{count(sorted, kind)} of {count(@school, kind)}")
}

fn Referee.on_screen(self, fish: Fish) -> Spot { @window.turned(spot(fish.at)) }

fn spot(point: Point) -> Spot { vec2(F64(point.x), F64(point.y)) }

fn distance(curtain: Curtain, at: Spot) -> F64 {
  run = spot(curtain.to) - spot(curtain.from)
  run.cross(at - spot(curtain.from)) / run.length()
}

pub fn touches(curtain: Curtain, fish: Fish) -> Bool {
  distance(curtain, spot(fish.at)).abs() <= 23.0
}

fn sides(curtains: [Curtain], at: Spot) -> List<Bool> {
  curtains.map(curtain => distance(curtain, at) > 0.0)
}

// The page lists its tints and tags in this order too.
fn groups_of(school: [Fish], curtains: [Curtain]) -> List<List<Fish>> {
  school.group_by(fish => sides(curtains, spot(fish.at))).values()
}

fn count(group: [Fish], kind: Kind) -> Int { group.count(fish => fish.kind == kind) }

// In a tint, a kind that no other outnumbers counts four times over.
fn share(group: [Fish], kind: Kind) -> Int {
  is_outnumbered = Kind.all.any(other => count(group, other) > count(group, kind))
  count(group, kind) * if is_outnumbered { 1 } else { 4 }
}

fn is_pure(group: [Fish]) -> Bool { Kind.all.any(kind => count(group, kind) == group.size) }

fn are_equal(groups: [List<Fish>]) -> Bool { groups.all(group => group.size == groups[0].size) }

fn pairs_of(school: [Fish]) -> List<(Fish, Fish)> {
  var pairs = List<(Fish, Fish)>()
  for i, b in school {
    for a in school[..i] {
      if a.pair is not none and a.pair == b.pair { pairs.push((a, b)) }
    }
  }

  pairs
}

fn is_cut(curtains: [Curtain], pair: (Fish, Fish)) -> Bool {
  sides(curtains, spot(pair.0.at)) != sides(curtains, spot(pair.1.at))
}

// A compartment's corners are the crossings, of curtains or edges, that aren't outside it.
fn corners_round(curtains: [Curtain], fish: Fish) -> List<Spot> {
  walls = curtains.list() + [upright(0), upright(1000), level(0), level(660)]
  fish_sides = sides(walls, spot(fish.at))
  crossings = walls.flat_map(a => walls.filter_map(b => crossing(a, b)))
  crossings.filter(at => {
    for i, wall in walls {
      if distance(wall, at).abs() > 0.000001 and (distance(wall, at) > 0.0) != fish_sides[i] {
        return false
      }
    }

    true
  })
}

fn crossing(a: Curtain, b: Curtain) -> Spot? {
  (here, there) = (distance(b, spot(a.from)), distance(b, spot(a.to)))
  if here == there { none } else { spot(a.from).mix(spot(a.to), here / (here - there)) }
}

test "the page is fair as each curtain of the last round is held and let go" with test_tabs {
  set_time_limit(2m)
  (tab, puzzle) = (open_round(12), Round.drop_off.puzzle())
  for laid, curtain in puzzle.solution {
    hold(tab, curtain.from.x, curtain.from.y, curtain.to.x, curtain.to.y)
    Referee(tab, laptop, puzzle).expect_fair_play(true)
    tab.pointer_up()
    referee = Referee(tab, laptop, puzzle)
    expect referee.curtains == puzzle.solution[..laid + 1]
    referee.expect_fair_play(false)
  }
}
