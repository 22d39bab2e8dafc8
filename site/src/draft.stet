// A school that's being made. Unlike a Puzzle, it needn't have a way to win it.
import json { Json }

import ./conditions { HeadCounts }
import ./curtain { Curtain, Point, water_height, water_width }
import ./fish { Fish, Kind, is_clear }

pub const max_fish = 40
pub const max_curtains = 5
const max_pairs = max_fish / 2

// A fish's middle is at least this far from every other's, and from the water's edges.
const spacing = 60

// A number that the maker may choose for "Curtains provided".
pub type Supply = Int where 1 <= it <= max_curtains

pub table Refusal | reason: Str {
  full            | "A school has 40 fish at most."
  near_the_edge   | "A fish can't be that near the edge of the water."
  near_a_fish     | "A fish can't be that near another."
  on_a_curtain    | "A fish can't touch a curtain."
  unlike          | "Mates have to be of one kind."
  already_mated   | "A fish can have only one mate."
}

// These claims are also tested whenever a saved draft is read.
pub type Draft {
  pub readonly school: List<Fish> = [],
  pub readonly head_counts: HeadCounts = :free,
  pub readonly curtains: List<Curtain> = [],

  // It's none for "As laid".
  pub readonly supply: Supply? = none,
} where school.size <= max_fish and curtains.size <= max_curtains
  claim @school.size <= max_fish and @curtains.size <= max_curtains
  claim every fish in @school { is_off_the_edges(fish.at) }
  claim every i, a in @school {
    every j, b in @school { i == j or are_spaced(a.at, b.at) }
  }
  claim every curtain in @curtains {
    every fish in @school { not curtain.touches_fish_at(fish.at) }
  }
  // A pair's number is on just two fish, which are of one kind.
  claim every fish in @school {
    if fish.pair is some(number) {
      0 <= number < max_pairs and @school.count(other => other.pair == fish.pair) == 2
    }
  }
  claim every a in @school {
    every b in @school { not a.is_mate_of(b) or a.kind == b.kind }
  }

pub Draft is Json

pub fn Draft.new() -> Draft {
  claim result.school.is_empty() and result.curtains.is_empty() and result.head_counts == :free
  claim result.supply is none

  Draft {}
}

// For a draft that comes from outside. It's none if it breaks a rule.
pub fn Draft.of(
  school: [Fish],
  head_counts: HeadCounts,
  curtains: [Curtain],
  supply: Supply?,
) -> Draft? {
  claim if result is some(it) {
    it.school == school
      and it.head_counts == head_counts
      and it.curtains == curtains
      and it.supply == supply
  }

  if school.size > max_fish or curtains.size > max_curtains { return none }
  if not curtains.all(curtain => is_clear(school, curtain)) { return none }
  for i, fish in school {
    if not is_off_the_edges(fish.at) { return none }
    if not school[..i].all(other => are_spaced(fish.at, other.at)) { return none }
    if school.any(other => other.is_mate_of(fish) and other.kind != fish.kind) { return none }
    number = fish.pair else continue
    if not (0 <= number < max_pairs) { return none }
    if school.count(other => other.pair == fish.pair) != 2 { return none }
  }

  Draft { school, head_counts, curtains, supply }
}

pub proof fn no_draft_is_refused(draft: Draft) {
  claim Draft.of(draft.school, draft.head_counts, draft.curtains, draft.supply) == draft
}

fn is_off_the_edges(at: Point) -> Bool {
  claim result == (60 <= at.x <= 940 and 60 <= at.y <= 600)

  spacing <= at.x <= water_width - spacing and spacing <= at.y <= water_height - spacing
}

fn are_spaced(a: Point, b: Point) -> Bool {
  claim result == ((a.x - b.x) * (a.x - b.x) + (a.y - b.y) * (a.y - b.y) >= 60 * 60)

  a.squared_distance(b) >= spacing * spacing
}

// `moving` is the index of a fish that's being moved, and so isn't in its own way.
spec fn has_room(draft: Draft, at: Point, moving: Int?) -> Bool {
  is_off_the_edges(at)
    and every i, other in draft.school { moving == i or are_spaced(at, other.at) }
    and every curtain in draft.curtains { not curtain.touches_fish_at(at) }
}

// Why a fish can't be there, or none if it can.
pub fn Draft.obstacle(self, at: Point, moving: Int? = none) -> Refusal? {
  claim (result is none) == has_room(self, at, moving)

  if not is_off_the_edges(at) { return :near_the_edge }
  for i, other in @school {
    if moving != i and not are_spaced(at, other.at) { return :near_a_fish }
  }

  if @curtains.any(curtain => curtain.touches_fish_at(at)) { :on_a_curtain } else { none }
}

// The nearest place, in steps of 10 units, that has room for a fish.
pub fn Draft.free_place(self, near: Point) -> Point? {
  claim if result is some(at) { has_room(self, at, none) }

  var places = List<Point>()
  for y in 0..=water_height by 10 {
    for x in 0..=water_width by 10 { places.push(Point { x, y }) }
  }

  places.filter(at => @obstacle(at) is none).min_by(at => at.squared_distance(near))
}

pub fn Draft.place_fish(edit self, kind: Kind, at: Point) {
  claim succeeds == (old @school.size < 40 and has_room(old self, at, none))
  claim @school == if succeeds { old @school + [Fish { kind, at }] } else { old @school }
  claim @curtains == old @curtains and @head_counts == old @head_counts and @supply == old @supply

  if @school.size == max_fish { fail Refusal.full }
  if @obstacle(at) is some(refusal) { fail refusal }
  @school.push(Fish { kind, at })
}

pub fn Draft.move_fish(edit self, index: Size, at: Point) {
  require index < @school.size
  spec moved = Fish { ..old @school[index], at }
  claim succeeds == has_room(old self, at, index)
  claim @school == if succeeds { (old @school).with_item_at(index, moved) } else { old @school }
  claim @curtains == old @curtains and @head_counts == old @head_counts and @supply == old @supply

  if @obstacle(at, moving: index) is some(refusal) { fail refusal }
  @school[index].at = at
}

// Its mate is left single.
pub fn Draft.remove_fish(edit self, index: Size) {
  require index < @school.size
  spec gone = old @school[index]
  claim @school == (old @school).map(fish => unpaired_from(gone, fish)).without(index)
  claim @curtains == old @curtains and @head_counts == old @head_counts and @supply == old @supply

  @unpair(index)
  _ = @school.remove(index)
}

pub fn Draft.pair(edit self, one: Size, other: Size) {
  require one < @school.size and other < @school.size and one != other
  spec a = old @school[one]
  spec b = old @school[other]
  claim succeeds == (a.kind == b.kind and a.pair is none and b.pair is none)
  claim if fails { @school == old @school } else { @school[one].is_mate_of(@school[other]) }
  claim @school.size == old @school.size and every i, was in old @school {
    @school[i] == if i == one or i == other { Fish { ..was, pair: @school[i].pair } } else { was }
  }

  claim @curtains == old @curtains and @head_counts == old @head_counts and @supply == old @supply

  if @school[one].kind != @school[other].kind { fail Refusal.unlike }
  if @school[one].pair is not none or @school[other].pair is not none { fail Refusal.already_mated }
  number = unused_pair(@school)
  @school[one].pair = number
  @school[other].pair = number
}

fn unused_pair(school: [Fish]) -> Int {
  claim 0 <= result < max_pairs and every fish in school { fish.pair != result }

  for number in 0..max_pairs {
    if school.all(fish => fish.pair != number) { return number }
  }

  panic("while two fish are single, a number is free")
}

pub fn Draft.unpair(edit self, index: Size) {
  require index < @school.size
  claim @school == (old @school).map(fish => unpaired_from(old @school[index], fish))
  claim @curtains == old @curtains and @head_counts == old @head_counts and @supply == old @supply

  one = copy @school[index]
  @school = @school.map(fish => unpaired_from(one, fish))
}

fn unpaired_from(one: Fish, fish: Fish) -> Fish {
  claim result.kind == fish.kind and result.at == fish.at
  claim result.pair == if fish.pair == one.pair { none } else { fish.pair }

  if fish.is_mate_of(one) { Fish { ..fish, pair: none } } else { fish }
}

pub fn Draft.switch_head_counts(edit self) {
  claim @head_counts != old @head_counts and @school == old @school and @curtains == old @curtains
  claim @supply == old @supply

  @head_counts = if @head_counts == :free { :equal } else { :free }
}

pub fn Draft.provide(edit self, supply: Supply?) {
  claim @supply == supply
  claim @school == old @school and @head_counts == old @head_counts and @curtains == old @curtains

  @supply = supply
}

pub fn Draft.curtains_provided(self) -> Size {
  claim if @supply is some(chosen) { result == chosen } else { result == @curtains.size }

  @supply else @curtains.size
}

// Moves the curtain in this slot, or lays a new one if the slot is past the last. Returns false if
// it would touch a fish, or be a sixth.
pub fn Draft.put_curtain(edit self, slot: Size, curtain: Curtain) -> Bool {
  spec laid = old @curtains
  claim result == (is_clear(@school, curtain) and (slot < laid.size or laid.size < 5))
  claim if not result { @curtains == laid }
  claim if result {
    @curtains == if slot < laid.size { laid.with_item_at(slot, curtain) } else { laid + [curtain] }
  }

  claim @school == old @school and @head_counts == old @head_counts and @supply == old @supply

  if not is_clear(@school, curtain) { return false }
  if slot < @curtains.size {
    @curtains[slot] = curtain
  } else if @curtains.size < max_curtains {
    @curtains.push(curtain)
  } else {
    return false
  }

  true
}

pub fn Draft.remove_curtain(edit self, slot: Size) {
  require slot < @curtains.size
  claim @curtains == (old @curtains).without(slot)
  claim @school == old @school and @head_counts == old @head_counts and @supply == old @supply

  _ = @curtains.remove(slot)
}
