import vectors { vec2 }

import ./commands
import ./conditions { are_divided }
import ./curtain { fish_radius }
import ./fish { Fish, mates_in }
import ./fish_art { FishArt }
import ./formation { departure }
import ./game
import ./hand
import ./screen
import ./shown
import ./tools

// This takes any fish out of sight.
const swimming_distance = 1100

pub view School() {
  // The keys' focus follows a fish that's added, as it does a curtain.
  task move_the_focus {
    restart on hand.selected_fish

    index = hand.selected_fish else return
    if not Window.find("#water :focus", "id").is_empty() { Window.focus("fish-{index + 1}") }
  }

  <g class="school">
    for i, fish in shown.school key i { <Swimmer index={i} fish={fish}/> }
  </g>
}

// A fish holds still until the round is won. The style sheet then times its leaving.
view Swimmer(index: Size, fish: Fish) {
  live leaving = if game.is_won {
    departure(shown.compartments, fish, is_tall: screen.is_tall)
  } else {
    none
  }

  live step = @leaving?.step else vec2(0.0, 0.0)

  // Its pose would flicker if it followed a fish that's being carried.
  live is_carried = shown.carried == index

  <g
    id="fish-{index + 1}"
    class="fish"
    class.leaving={game.is_won}
    transform="translate({fish.at.x} {fish.at.y})"
    // With no tabindex at all, Tab would stop here in play too, because of the focus handler.
    tabindex={if game.is_making { 0 } else { -1 }}
    role={if game.is_making { "img" }}
    aria-label={if game.is_making { description(fish) }}
    on.focus={if game.is_making { hand.select_fish(index) }}
    on.keydown.enter={if tools.chosen == :pair { commands.run(:pair) }}
  >
    if hand.selected_fish == index or tools.suitor == index {
      <circle class="halo" class.courting={tools.suitor == index} r={fish_radius + 5}/>
    }
    if (@is_carried and shown.is_blocked) or shown.curtains.any(it => it.touches_fish_at(fish.at)) {
      <circle class="startle" r={fish_radius}/>
    }
    <g class="upright">
      <g class="swim-off" style.translate="{(@leaving?.heading else 0) * swimming_distance}px">
        <g
          class="pose"
          style.translate="{@step.x}px {@step.y}px"
          style.rotate="{if game.is_won or @is_carried { 0 } else { tilt(fish) }}deg"
          style.scale="{if @is_carried { 1 } else { @leaving?.heading else facing(fish) }} 1"
        >
          <FishArt kind={fish.kind}/>
        </g>
      </g>
    </g>
  </g>
}

pub view Ties() {
  for i, (a, b) in mates_in(shown.school) key i {
    <g class="tie" class.cut={are_divided(shown.curtains, a, b)}>
      <path class="cord" d="M {a.at.x} {a.at.y} L {b.at.x} {b.at.y}"/>
      <g transform="translate({(a.at.x + b.at.x) / 2} {(a.at.y + b.at.y) / 2})">
        <g class="upright">
          <path class="heart left" d="M 0.3 9 C -17 -2 -7 -14 0.3 -5 L -1.7 -1 L 2.3 2 Z"/>
          <path class="heart right" d="M 0 9 C 17 -2 7 -14 0 -5 L -2 -1 L 2 2 Z"/>
        </g>
      </g>
    </g>
  }
}

fn description(fish: Fish) -> Text {
  "{fish.kind.title()} at {fish.at.x}, {fish.at.y}{if fish.pair is none { "" } else { ", mated" }}"
}

// A fish's pose comes from its place, so that it looks random but never changes.
fn tilt(fish: Fish) -> Int { (fish.at.x * 7 + fish.at.y * 13) % 45 - 22 }

fn facing(fish: Fish) -> Int {
  if (fish.at.x + fish.at.y) % 2 == 0 { 1 } else { -1 }
}
