// A made school that's fit to be sent. It's a copy of the draft, so later changes don't alter it.
import json { Json }
import unicode

import ./census { take_census }
import ./conditions {
  are_divided, has_equal_groups, has_kinds_apart, has_mates_together, is_parted, wins,
}
import ./curtain { Curtain, Point }
import ./draft { Draft }
import ./fish { Fish, is_clear, mates_in }
import ./puzzle { Puzzle }

pub const max_name_length = 30
pub const default_name = "A school"

// These claims are also tested whenever a saved one is read.
pub type Design { pub readonly name: Text, pub readonly draft: Draft }
  claim is_a_name(@name)
  claim has_two_kinds(@draft.school)
  claim wins(@draft.school, @draft.head_counts, @draft.curtains)
  // "As laid" is always enough.
  claim @draft.supply is none or provides_enough(@draft)
  // Choosing the number that's laid is kept as "As laid", so that both have one link.
  claim @draft.supply != @draft.curtains.size

pub Design is Json

pub fn is_a_name(name: Str) -> Bool { name.char_count() <= max_name_length and not is_blank(name) }

fn is_blank(name: Str) -> Bool { unicode.trim(name).is_empty() }

// What a school is called, if this is what's in its name's field.
pub fn name_from(typed: Str) -> Text {
  name = shortened(typed)
  if is_blank(name) { default_name } else { name }
}

pub fn shortened(typed: Str) -> Text {
  var name = ""
  for char in typed.chars {
    if name.char_count() == max_name_length { break }
    name.push_char(char)
  }

  name
}

fn has_two_kinds(school: [Fish]) -> Bool {
  claim result == any a in school {
    any b in school { a.kind != b.kind }
  }

  school.any(fish => fish.kind != school[0].kind)
}

// The maker's curtains, or as few of them as will do if the school doesn't provide that many.
fn solution_of(draft: Draft) -> List<Curtain> {
  claim every curtain in result {
    draft.curtains.has(curtain) and is_clear(draft.school, curtain)
  }

  claim if wins(draft.school, draft.head_counts, draft.curtains) {
    wins(draft.school, draft.head_counts, result)
  }

  if draft.curtains.size <= draft.curtains_provided() { return draft.curtains }
  selections(draft.curtains)
      .filter(curtains => wins(draft.school, draft.head_counts, curtains))
      .min_by(curtains => curtains.size)
    else draft.curtains
}

// Leaving out one curtain may upset the head counts where leaving out two wouldn't, so every
// selection is tried. Five curtains have 32.
fn selections(curtains: [Curtain]) -> List<List<Curtain>> {
  claim every selection in result {
    every curtain in selection { curtains.has(curtain) }
  }

  claim every kept: List<Curtain> { result.has(curtains.filter(it => kept.has(it))) }

  var found: List<List<Curtain>> = [[]]
  for curtain in curtains { found += found.map(others => others + [curtain]) }

  found
}

fn provides_enough(draft: Draft) -> Bool { solution_of(draft).size <= draft.curtains_provided() }

// A number is never refused if the maker could meet it just by taking curtains out.
pub proof fn any_curtains_that_will_do_are_enough(draft: Draft, kept: List<Curtain>) {
  spec left = draft.curtains.filter(it => kept.has(it))
  claim if draft.curtains.size <= draft.curtains_provided() { provides_enough(draft) }
  claim if left.size <= draft.curtains_provided()
      and is_parted(draft.school, draft.head_counts, left) {
    provides_enough(draft)
  }
}

pub spec fn can_be_shared(draft: Draft) -> Bool {
  is_parted(draft.school, draft.head_counts, draft.curtains)
    and provides_enough(draft)
    and any a in draft.school {
      any b in draft.school { a.kind != b.kind }
    }
}

pub fn Design.of(name: Str, draft: Draft) -> Design? {
  claim (result is not none) == (is_a_name(name) and can_be_shared(draft))
  claim if result is some(design) {
    design.name == name
      and design.draft.school == draft.school
      and design.draft.head_counts == draft.head_counts
      and design.draft.curtains == draft.curtains
      and design.draft.curtains_provided() == draft.curtains_provided()
  }

  if not is_a_name(name) or not lacks(draft).is_empty() { return none }
  var kept = draft
  if draft.supply == draft.curtains.size { kept.provide(none) }
  Design { name, draft: kept }
}

pub type Lack =
  | second_kind
  | kinds_apart(mixed: Int)
  | mates_together(divided: Int)
  | equal_counts
  | enough_curtains(needed: Int, provided: Int)

// Everything that keeps a draft from being shared.
pub fn lacks(draft: Draft) -> List<Lack> {
  claim result.is_empty() == can_be_shared(draft)

  (school, curtains) = (draft.school, draft.curtains)
  var found = List<Lack>()
  if not has_two_kinds(school) { found.push(:second_kind) }
  if not has_kinds_apart(school, curtains) {
    found.push(:kinds_apart(take_census(school, curtains).count(it => it.is_mixed())))
  }

  if not has_mates_together(school, curtains) {
    found.push(:mates_together(mates_in(school).count(((a, b)) => are_divided(curtains, a, b))))
  }

  if draft.head_counts == :equal and not has_equal_groups(school, curtains) {
    found.push(:equal_counts)
  }

  // Until the school is parted, there's no telling how many curtains it takes.
  if found.is_empty() and not provides_enough(draft) {
    found.push(:enough_curtains(solution_of(draft).size, draft.curtains_provided()))
  }

  found
}

// The order that a school was made in doesn't matter, nor where a curtain's floats are on its line.
pub fn Design.is_same_as(self, other: Design) -> Bool {
  claim if self == other { result }

  // Whichever of the two is played, it's the school that was sent.
  claim if result {
    @name == other.name
      and @draft.head_counts == other.draft.head_counts
      and @draft.curtains.size == other.draft.curtains.size
      and @draft.curtains_provided() == other.draft.curtains_provided()
      and every fish in other.draft.school {
        any twin in @draft.school { twin.kind == fish.kind and twin.at == fish.at }
      }
  }

  @name == other.name
    and @draft.head_counts == other.draft.head_counts
    and @draft.curtains.size == other.draft.curtains.size
    and @draft.supply == other.draft.supply
    and has_all_of(@draft, other.draft)
    and has_all_of(other.draft, @draft)
}

fn has_all_of(whole: Draft, part: Draft) -> Bool {
  has_its_fish = part.school.all(fish => whole.school.any(twin => {
    twin.kind == fish.kind and twin.at == fish.at and mate_at(whole, twin) == mate_at(part, fish)
  }))

  has_its_fish and part.curtains.all(curtain => {
    whole.curtains.any(twin => twin.offset(curtain.from) == 0 and twin.offset(curtain.to) == 0)
  })
}

fn mate_at(draft: Draft, fish: Fish) -> Point? {
  draft.school.first_where(other => other != fish and other.is_mate_of(fish))?.at
}

// Its solution gives the hints.
pub fn Design.puzzle(self) -> Puzzle {
  claim result.school == @draft.school and result.head_counts == @draft.head_counts
  claim result.curtains_provided() == (@draft.supply else @draft.curtains.size)
  claim if @draft.curtains.size <= result.curtains_provided() { result.solution == @draft.curtains }
  claim every hint in result.solution { @draft.curtains.has(hint) }

  puzzle = Puzzle.solved_by(
    @draft.school,
    @draft.head_counts,
    solution_of(@draft),
    @draft.curtains_provided(),
  )

  // So every made school can be played, and the panic can't happen.
  prove puzzle is not none
  puzzle else panic("a design's curtains part it")
}
