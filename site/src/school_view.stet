import ./curtain { fish_radius }
import ./fish { Fish }
import ./fish_art { FishArt }
import ./game
import ./hand

pub view School() {
  for i, fish in game.board.puzzle.school key i {
    <g class="fish" data-kind={fish.kind.name} transform="translate({fish.at.x} {fish.at.y})">
      if hand.curtains.any(curtain => curtain.touches_fish_at(fish.at)) {
        <circle class="startle" r={fish_radius}/>
      }
      <g class="pose" style.rotate="{tilt(fish)}deg" style.scale="{facing(fish)} 1">
        <FishArt kind={fish.kind}/>
      </g>
    </g>
  }
}

// A fish's pose comes from its place, so that it looks random but never changes.
fn tilt(fish: Fish) -> Int { (fish.at.x * 7 + fish.at.y * 13) % 45 - 22 }

fn facing(fish: Fish) -> Int {
  if (fish.at.x + fish.at.y) % 2 == 0 { 1 } else { -1 }
}
