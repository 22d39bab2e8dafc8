// The fish and the curtains as the player sees them, with whatever is held where the hand has it.
import ./census { take_census }
import ./curtain { Curtain }
import ./fish { Fish }
import ./game
import ./hand
import ./maker

pub live school = with_the_held_fish()

// Each curtain that there could be, or none if it isn't in the water.
pub live slots = List.filled_by(game.curtain_limit, slot => curtain_in(slot))
pub live curtains = @slots.filter_map(curtain => curtain)
pub live compartments = take_census(@school, @curtains)

// Which fish is held, and whether the draft would refuse it there.
pub live carried = hand.held_fish?.index

pub live is_blocked =
  hand.held_fish is some(it) and maker.draft.obstacle(it.fish.at, moving: it.index) is not none

fn with_the_held_fish() -> List<Fish> {
  var seen = game.school
  held = hand.held_fish else return seen
  if held.index < seen.size { seen[held.index] = held.fish } else { seen.push(held.fish) }
  seen
}

fn curtain_in(slot: Int) -> Curtain? {
  if hand.held_curtain is some(held) and held.slot == slot { return held.curtain }
  game.curtains.get(slot)
}
