import ./curtain { Curtain, Point }

pub type Kind = snapper | wrasse | bream

pub fn Kind.title(self) -> Text { @name[..1].upper_ascii() + @name[1..] }

// Two fish that have the same `pair` are mates.
pub data Fish { kind: Kind, at: Point, pair: Int? = none }

pub fn Fish.is_mate_of(self, other: Fish) -> Bool {
  claim result == (@pair is some(mine) and other.pair is some(theirs) and mine == theirs)

  @pair is not none and @pair == other.pair
}

// Lists each mated pair once.
pub fn mates_in(school: [Fish]) -> List<(Fish, Fish)> {
  claim every (a, b) in result { school.has(a) and school.has(b) and a.is_mate_of(b) }
  claim lists_all_mates(result, school)
  claim result.size == range_list(0, school.size).sum(i => earlier_mates(school, i))

  var pairs = List<(Fish, Fish)>()
  for i, fish in school {
    pairs.append(school[..i].filter(other => other.is_mate_of(fish)).map(mate => (mate, fish)))
  }

  pairs
}

spec fn lists_all_mates(pairs: [(Fish, Fish)], school: [Fish]) -> Bool {
  every later in 0..school.size {
    every earlier in 0..later {
      if school[earlier].is_mate_of(school[later]) { pairs.has((school[earlier], school[later])) }
    }
  }
}

spec fn earlier_mates(school: [Fish], index: Int) -> Int {
  fish = school.get(index) else return 0
  school[..index].count(other => other.is_mate_of(fish))
}

pub fn is_clear(school: [Fish], curtain: Curtain) -> Bool {
  claim result == every fish in school { not curtain.touches_fish_at(fish.at) }

  school.all(fish => not curtain.touches_fish_at(fish.at))
}
