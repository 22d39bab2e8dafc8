import ./curtain { Curtain, Point }

pub type Kind = snapper | wrasse | bream

// Two fish that have the same `pair` are mates.
pub data Fish { kind: Kind, at: Point, pair: Int? = none }

pub fn Fish.is_mate_of(self, other: Fish) -> Bool { @pair is not none and @pair == other.pair }

// Lists each mated pair once.
pub fn mates_in(school: [Fish]) -> List<(Fish, Fish)> {
  var pairs = List<(Fish, Fish)>()
  for i, fish in school {
    if school[..i].first_where(other => other.is_mate_of(fish)) is some(mate) {
      pairs.push((mate, fish))
    }
  }

  pairs
}

pub fn is_clear(school: [Fish], curtain: Curtain) -> Bool {
  claim result == every fish in school { not curtain.touches_fish_at(fish.at) }

  school.all(fish => not curtain.touches_fish_at(fish.at))
}
