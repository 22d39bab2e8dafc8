// Random curtains, and places for fish in between them.
import random { Rng }

import ./census { sides_of }
import ./curtain { Curtain, Point, fish_radius, water_height, water_width }

const edge_margin = 60
const shortest_curtain = 350
const least_spacing = 60

// Fish stay this far from the curtains, so that a win doesn't take a steady hand.
const elbow_room = fish_radius + 10

// More tries for each place would spread the fish more evenly, and make the lanes easier to see.
const tries_per_place = 10
const tries_per_curtain = 8
const area_samples = 80

fn any_point(edit rng: Rng) -> Point {
  Point {
    x: rng.between(edge_margin, water_width - edge_margin),
    y: rng.between(edge_margin, water_height - edge_margin),
  }
}

fn any_curtain(edit rng: Rng) -> Curtain {
  loop {
    from = any_point(edit rng)
    to = any_point(edit rng)
    if from.squared_distance(to) >= shortest_curtain * shortest_curtain {
      return Curtain { from, to }
    }
  }
}

// Curtains that are simply random leave slivers, so each is the most even cut of a few tries.
pub fn even_curtains(edit rng: Rng, count: Size) -> List<Curtain> {
  samples = List.filled_by(area_samples, _ => any_point(edit rng))
  var curtains = List<Curtain>()
  for _ in 0..count {
    compartments = by_compartment(samples, curtains)
    tries = List.filled_by(tries_per_curtain, _ => any_curtain(edit rng))
    curtains.push(tries.min_by(it => unevenness(compartments, it)) else panic("there are tries"))
  }

  curtains
}

fn unevenness(compartments: [List<Point>], cut: Curtain) -> Int {
  compartments.sum(points => {
    on_one_side = points.count(point => cut.side_of(point))
    on_one_side.pow(2) + (points.size - on_one_side).pow(2)
  })
}

// Moves each handle by up to `reach`, across and down.
pub fn jiggled(edit rng: Rng, curtain: Curtain, reach: u8) -> Curtain? {
  from = point_near(edit rng, curtain.from, reach)
  Curtain.between(from, point_near(edit rng, curtain.to, reach))
}

fn point_near(edit rng: Rng, point: Point, reach: Int) -> Point {
  Point {
    x: (point.x + rng.between(-reach, reach)).clamp(0, water_width),
    y: (point.y + rng.between(-reach, reach)).clamp(0, water_height),
  }
}

// Spreads `count` places over the water, grouped by compartment. It's none if they didn't fit.
pub fn free_groups(edit rng: Rng, curtains: [Curtain], count: Size) -> List<List<Point>>? {
  var places = List<Point>()
  for _ in 0..count {
    places.push(try roomiest(open_points(edit rng, curtains, tries_per_place), places))
  }

  by_compartment(places, curtains)
}

// Puts `size` places in each of the `count` largest compartments. It's none if they didn't fit.
pub fn equal_groups(
  edit rng: Rng,
  curtains: [Curtain],
  count: Size,
  size: Size,
) -> List<List<Point>>? {
  points = open_points(edit rng, curtains, count * size * tries_per_place)
  compartments = by_compartment(points, curtains).sorted_by(it => it.size)
  if compartments.size < count { return none }

  var places = List<Point>()
  for tries in compartments.last_items(count) {
    for _ in 0..size { places.push(try roomiest(tries, places)) }
  }

  by_compartment(places, curtains)
}

fn by_compartment(points: [Point], curtains: [Curtain]) -> List<List<Point>> {
  points.group_by(point => sides_of(curtains, point)).values()
}

fn open_points(edit rng: Rng, curtains: [Curtain], count: Int) -> List<Point> {
  var points = List<Point>()
  while points.size < count {
    point = any_point(edit rng)
    if not curtains.any(curtain => curtain.comes_within(elbow_room, point)) { points.push(point) }
  }

  points
}

fn roomiest(tries: [Point], places: [Point]) -> Point? {
  best = try tries.max_by(point => squared_room(places, point))
  if squared_room(places, best) >= least_spacing * least_spacing { best } else { none }
}

fn squared_room(places: [Point], point: Point) -> Int {
  places.map(place => place.squared_distance(point)).min() else Int.max_value()
}
