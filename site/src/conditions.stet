// What it takes to win. Only the fish and the curtains are looked at, and never a stored answer.
import ./census { are_together }
import ./curtain { Curtain }
import ./fish { Fish }

// Says whether the compartments that have fish must all have the same number of them.
pub type HeadCounts = free | equal

// The conditions speak only of fish, so an empty compartment never counts against the player.
pub spec fn is_parted(school: [Fish], head_counts: HeadCounts, curtains: [Curtain]) -> Bool {
  kinds_are_apart(school, curtains)
    and mates_are_together(school, curtains)
    and (head_counts == :free or groups_are_equal(school, curtains))
}

pub spec fn kinds_are_apart(school: [Fish], curtains: [Curtain]) -> Bool {
  every a in school {
    every b in school {
      if are_together(curtains, a, b) { a.kind == b.kind }
    }
  }
}

pub spec fn mates_are_together(school: [Fish], curtains: [Curtain]) -> Bool {
  every a in school {
    every b in school {
      if a.pair is not none and a.pair == b.pair { are_together(curtains, a, b) }
    }
  }
}

pub spec fn groups_are_equal(school: [Fish], curtains: [Curtain]) -> Bool {
  every a in school {
    every b in school {
      group_size(school, curtains, a) == group_size(school, curtains, b)
    }
  }
}

pub spec fn group_size(school: [Fish], curtains: [Curtain], fish: Fish) -> Int {
  school.count(other => are_together(curtains, other, fish))
}

pub fn wins(school: [Fish], head_counts: HeadCounts, curtains: [Curtain]) -> Bool {
  claim result == is_parted(school, head_counts, curtains)

  has_kinds_apart(school, curtains)
    and has_mates_together(school, curtains)
    and (head_counts == :free or has_equal_groups(school, curtains))
}

pub fn has_kinds_apart(school: [Fish], curtains: [Curtain]) -> Bool {
  claim result == kinds_are_apart(school, curtains)

  school.all(a => school.all(b => a.kind == b.kind or are_divided(curtains, a, b)))
}

pub fn has_mates_together(school: [Fish], curtains: [Curtain]) -> Bool {
  claim result == mates_are_together(school, curtains)

  not school.any(a => school.any(b => a.is_mate_of(b) and are_divided(curtains, a, b)))
}

pub fn has_equal_groups(school: [Fish], curtains: [Curtain]) -> Bool {
  claim result == groups_are_equal(school, curtains)

  first = school.first() else return true
  size = count_group(school, curtains, first)
  school.all(fish => count_group(school, curtains, fish) == size)
}

fn count_group(school: [Fish], curtains: [Curtain], fish: Fish) -> Int {
  claim result == group_size(school, curtains, fish)

  school.count(other => not are_divided(curtains, other, fish))
}

pub fn are_divided(curtains: [Curtain], a: Fish, b: Fish) -> Bool {
  claim result != are_together(curtains, a, b)

  curtains.any(curtain => curtain.side_of(a.at) != curtain.side_of(b.at))
}
