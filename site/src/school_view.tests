import test_tabs { BrowserTab, css, wait }

import ./census { take_census }
import ./fish { Kind }
import ./geometry { Spot, spot_of }
import ./player { numbers_in, open_round, solve }
import ./rounds { Round }
import ./ruler { Area, Ruler }
import ./viewport { Viewport, laptop, resize, upright_phone }

with test_tabs

// Closely spaced spots along a line or a Bézier curve.
fn along_curve(controls: [Spot]) -> List<Spot> {
  List.filled_by(41, step => {
    var spots = controls.list()
    while spots.size > 1 {
      spots = List.filled_by(spots.size - 1, i => spots[i].mix(spots[i + 1], F64(step) / 40.0))
    }

    spots[0]
  })
}

fn along_path(path: Str) -> List<Spot> {
  var commands = List<(Text, List<F64>)>()
  for word in path.split(' ') {
    if word.to_float() is some(number) {
      commands[commands.size - 1].1.push(number)
    } else {
      commands.push((word, []))
    }
  }

  var spots = List<Spot>()
  for (letter, numbers) in commands {
    pen = spots.last() else vec2(0.0, 0.0)
    match letter {
      "M" => spots.push(vec2(numbers[0], numbers[1]))
      "V" => spots.push(vec2(pen.x, numbers[0]))
      "L" | "Q" | "C" => {
        controls = List.filled_by(numbers.size / 2, i => vec2(numbers[2 * i], numbers[2 * i + 1]))
        spots.append(along_curve([pen].list() + controls))
      }
      "Z" => continue
      else => panic("this test can't follow that command")
    }
  }

  spots
}

// The edge of each part of a kind's drawing, before it's posed.
fn parts_of(tab: BrowserTab, kind: Kind) -> List<List<Spot>> {
  first =
    Round.coral.puzzle().school.find_where(fish => fish.kind == kind) else panic("it has all kinds")
  parts = ".fish:nth-child({first + 1}) .fish-art > "
  List.filled_by(tab.count(css("{parts}*")), i => {
    part = "{parts}:nth-child({i + 1})"
    if tab.attribute(css(part), "d") is some(path) { return along_path(path) }

    [x, y, radius] = ["cx", "cy", "r"].flat_map(name => numbers_in(tab, part, name))
      else panic("a part is a path or a circle")
    List.filled_by(63, step => vec2(x, y) + heading(F64(step) / 10.0) * radius)
  })
}

fn heading(radians: F64) -> Spot { vec2(radians.cos(), radians.sin()) }

test "a fish's drawing fills the circle that curtains keep out of, and stays inside it" {
  parts = parts_of(open_round(4), Kind.all[each(0..3)])
  reach = parts.flat_map(part => part.map(spot => spot.length())).max() else 0.0
  expect F64(fish_radius) - 2.0 < reach <= F64(fish_radius)
}

test "the screen has each part of each fish in its place, at its own size and the right way up" {
  window = each(laptop, upright_phone)
  tab = open_round(4, window: window)
  for kind in Kind.all {
    parts = parts_of(tab, kind).map(part => Area.around(part))
    school = Round.coral.puzzle().school.filter(fish => fish.kind == kind)
    drawn = Ruler(tab).areas(".{kind.name} > *")
    expect drawn.size == school.size * parts.size and drawn.size > 0
    for i, area in drawn {
      expect area.matches(posed(parts[i % parts.size], school[i / parts.size], window))
    }
  }
}

// The browser measures a tilted part by the corners of the box round it.
fn posed(part: Area, fish: Fish, window: Viewport) -> Area {
  corners = [part.low, part.high, vec2(part.low.x, part.high.y), vec2(part.high.x, part.low.y)]
  Area.around(corners.map(corner => {
    faced = vec2(if facing(fish) > 0 { corner.x } else { -corner.x }, corner.y)
    window.turned(spot_of(fish.at)) + faced.rotate(heading(F64(tilt(fish)).to_radians()))
  }))
}

test "a solved school swims out of the sides of the screen, with each group together" {
  window = each(laptop, upright_phone)
  (tab, puzzle) = (open_round(4), Round.coral.puzzle())
  solve(tab, puzzle)
  resize(tab, window)
  wait(5s)
  drawn = Ruler(tab).areas(".fish-art")
  width = window.turned(vec2(1000.0, 660.0)).x
  expect drawn.size == 21 and drawn.all(it => it.high.x < 0.0 or it.low.x > width)
  for compartment in take_census(puzzle.school, puzzle.solution) {
    members = compartment.fish.filter_map(fish => puzzle.school.find(fish))
    group = Area.around(members.map(i => drawn[i].middle()))
    expect (group.high - group.low).max_abs_component() < 100.0
  }
}
