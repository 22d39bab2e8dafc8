// The draft's tools, which say what a press on the water does.
import ./curtain { fish_radius }
import ./fish { Fish, Kind }
import ./game
import ./geometry { Spot, spot_of }
import ./maker
import ./notice

// In the smallest water a finger's reach passes 60 units, and would take a fish from a press that
// was meant to place another beside it.
const placing_reach = 44.0

// Any tool can drag a fish.
pub type Tool = fish(Kind) | pair | curtain

pub var chosen = Tool.fish(:snapper)

// The first of two fish to pair. It's dropped if that fish changes.
var first_pick: Fish? = none

// In play, a press is always for the curtains.
pub live in_use = if game.is_making { @chosen } else { Tool.curtain }

pub live suitor = if game.is_making and @first_pick is some(fish) {
  game.school.find(fish)
} else {
  none
}

pub fn choose(tool: Tool) {
  if tool != :pair { drop_the_pick() }
  @chosen = tool
}

// A fish's own circle comes before any curtain. The curtains' tool leaves them all the rest.
pub fn fish_under(spot: Spot, reach: F64) -> Size? {
  if not game.is_making { return none }

  nearest = try game.school.find_min_by(fish => (spot_of(fish.at) - spot).length())
  radius = match @chosen {
    :fish(_) => reach.clamp(F64(fish_radius), placing_reach)
    :pair => max(F64(fish_radius), reach)
    :curtain => F64(fish_radius)
  }

  if (spot_of(game.school[nearest].at) - spot).length() <= radius { nearest } else { none }
}

// The second fish that's picked is paired with the first, or unpaired if they're mates.
pub fn pick_for_pairing(index: Size) {
  first = copy @suitor else {
    @first_pick = game.school[index]
    return
  }

  drop_the_pick()
  if first != index {
    maker.pair_or_unpair(first, index) catch e { notice.tell(e.reason) }
  }
}

pub fn drop_the_pick() { @first_pick = none }
