// Sorts the fish into the compartments that the curtains make.
import ./curtain { Curtain, Point }
import ./fish { Fish, Kind }

// A compartment is known by which side of each curtain it's on.
pub data Compartment { sides: List<Bool>, fish: List<Fish> }

pub fn Compartment.count_of(self, kind: Kind) -> Int {
  claim result == @fish.filter(fish => fish.kind == kind).size

  @fish.count(fish => fish.kind == kind)
}

// A tag has a count for each kind, and between them they have each of its fish once.
pub proof fn the_kinds_add_up(compartment: Compartment) {
  claim Kind.all.sum(kind => compartment.count_of(kind)) == compartment.fish.size
}

pub fn Compartment.is_mixed(self) -> Bool {
  claim result == any a in @fish {
    any b in @fish { a.kind != b.kind }
  }

  @fish.any(fish => fish.kind != @fish[0].kind)
}

pub fn sides_of(curtains: [Curtain], point: Point) -> List<Bool> {
  curtains.map(curtain => curtain.side_of(point))
}

// Two fish are together if no curtain runs between them.
pub spec fn are_together(curtains: [Curtain], a: Fish, b: Fish) -> Bool {
  every curtain in curtains { curtain.side_of(a.at) == curtain.side_of(b.at) }
}

pub proof fn same_sides_means_together(curtains: [Curtain], a: Fish, b: Fish) {
  claim (sides_of(curtains, a.at) == sides_of(curtains, b.at)) == are_together(curtains, a, b)
}

pub spec fn inside(school: [Fish], curtains: [Curtain], sides: [Bool]) -> [Fish] {
  school.filter(fish => sides_of(curtains, fish.at) == sides)
}

// Lists the compartments that have fish in them.
pub fn take_census(school: [Fish], curtains: [Curtain]) -> List<Compartment> {
  // Every fish is counted in one compartment and in no other, and the head counts add up.
  claim every fish in school {
    any compartment in result { compartment.fish.has(fish) }
  }

  claim every fish in school {
    every i in 0..result.size {
      every j in 0..i { not (result[i].fish.has(fish) and result[j].fish.has(fish)) }
    }
  }

  claim result.sum(compartment => compartment.fish.size) == school.size
  claim every kind: Kind {
    result.sum(compartment => compartment.count_of(kind)) == school.count(fish => fish.kind == kind)
  }

  // A compartment holds just the fish that are inside it.
  claim every compartment in result {
    compartment.fish.size > 0 and compartment.fish == inside(school, curtains, compartment.sides)
  }

  var compartments = List<Compartment>()

  // For the proof, this has the compartment that each fish went to.
  spec var homes = List<Int>()
  for done, fish in school {
    invariant every compartment in compartments {
      compartment.fish.size > 0
        and compartment.fish == inside(school[..done], curtains, compartment.sides)
    }

    invariant every i in 0..compartments.size {
      every j in 0..i { compartments[i].sides != compartments[j].sides }
    }

    invariant homes.size == done and every i, home in homes {
      0 <= home < compartments.size and compartments[home].sides == sides_of(curtains, school[i].at)
    }

    sides = sides_of(curtains, fish.at)
    if compartments.find_where(compartment => compartment.sides == sides) is some(home) {
      spec homes.push(home)
      compartments[home].fish.push(fish)
    } else {
      prove inside(school[..done], curtains, sides).is_empty()
      spec homes.push(compartments.size)
      compartments.push(Compartment { sides, fish: [fish] })
    }
  }

  compartments
}
