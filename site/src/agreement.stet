// The tints, tags, hearts and slate come from the census and the list of mates, while a win is
// judged fish by fish. These prove that the two never disagree.
import ./census {
  Compartment, are_together, inside, same_sides_means_together, sides_of, take_census,
}
import ./conditions {
  are_divided, group_size, groups_are_equal, kinds_are_apart, mates_are_together,
}
import ./curtain { Curtain }
import ./fish { Fish, mates_in }

pub proof fn kinds_are_apart_when_none_is_mixed(school: [Fish], curtains: [Curtain]) {
  claim kinds_are_apart(school, curtains)
    == every compartment in take_census(school, curtains) { not compartment.is_mixed() }

  compartments_are_groups(school, curtains)
}

pub proof fn groups_are_equal_when_the_counts_are(school: [Fish], curtains: [Curtain]) {
  claim groups_are_equal(school, curtains) == every a in take_census(school, curtains) {
    every b in take_census(school, curtains) { a.fish.size == b.fish.size }
  }

  compartments_are_groups(school, curtains)
}

pub proof fn mates_are_together_when_no_heart_is_broken(school: [Fish], curtains: [Curtain]) {
  require mates_in(school) returns _
  claim mates_are_together(school, curtains) == no_heart_is_broken(school, curtains)

  if not no_heart_is_broken(school, curtains) { return }
  prove every a in school {
    every b in school {
      if a.pair is not none and a.pair == b.pair { are_together(curtains, a, b) }
    }
  } by {
    // Any two mates are in the list of hearts, one way round or the other.
    mates_with_a_whole_heart_are_together(school, curtains, a, b)
  }
}

pub spec fn no_heart_is_broken(school: [Fish], curtains: [Curtain]) -> Bool {
  every (a, b) in mates_in(school) { not are_divided(curtains, a, b) }
}

proof fn mates_with_a_whole_heart_are_together(
  school: [Fish],
  curtains: [Curtain],
  a: Fish,
  b: Fish,
) {
  require mates_in(school) returns _
  require no_heart_is_broken(school, curtains) and school.has(a) and school.has(b)
  claim if a.pair is not none and a.pair == b.pair { are_together(curtains, a, b) }

  if a == b or not a.is_mate_of(b) { return }

  // Mates are listed in the school's order, which may be either way round.
  prove mates_in(school).has((a, b)) or mates_in(school).has((b, a))
  prove not are_divided(curtains, a, b) or not are_divided(curtains, b, a)
}

// Seen from any of its fish, the compartment holds just the fish that are together with that one.
spec fn is_a_group(school: [Fish], curtains: [Curtain], compartment: Compartment) -> Bool {
  every fish in compartment.fish { is_group_of(school, curtains, compartment, fish) }
}

spec fn is_group_of(
  school: [Fish],
  curtains: [Curtain],
  compartment: Compartment,
  fish: Fish,
) -> Bool {
  school.has(fish)
    and compartment.fish.size == group_size(school, curtains, fish)
    and every other in school {
      compartment.fish.has(other) == are_together(curtains, other, fish)
    }
}

proof fn compartments_are_groups(school: [Fish], curtains: [Curtain]) {
  claim every compartment in take_census(school, curtains) {
    is_a_group(school, curtains, compartment)
  }

  prove every compartment in take_census(school, curtains) {
    is_a_group(school, curtains, compartment)
  } by {
    prove every fish in compartment.fish { is_group_of(school, curtains, compartment, fish) } by {
      a_fish_is_with_its_group(school, curtains, compartment, fish)
    }
  }
}

proof fn a_fish_is_with_its_group(
  school: [Fish],
  curtains: [Curtain],
  compartment: Compartment,
  fish: Fish,
) {
  require compartment.fish == inside(school, curtains, compartment.sides)
  require compartment.fish.has(fish)
  claim is_group_of(school, curtains, compartment, fish)

  a_group_fills_its_compartment(school, curtains, fish)
  prove every other in school {
    (sides_of(curtains, other.at) == compartment.sides) == are_together(curtains, other, fish)
  } by {
    same_sides_means_together(curtains, other, fish)
  }
}

proof fn a_group_fills_its_compartment(school: [Fish], curtains: [Curtain], fish: Fish) {
  claim inside(school, curtains, sides_of(curtains, fish.at)).size
    == group_size(school, curtains, fish)

  if school.is_empty() { return }
  same_sides_means_together(curtains, school[school.size - 1], fish)
  a_group_fills_its_compartment(school[..school.size - 1], curtains, fish)
}
