import ./advice { advice }
import ./design { lacks }
import ./game
import ./maker
import ./play
import ./screen
import ./tools

pub view Diver() {
  <div class="buddy" class.compact={screen.is_compact}>
    <Portrait/>
    <p class="speech" role="status">
      if game.is_making { {guidance()} } else { {advice(play.board, play.hints)} }
    </p>
  </div>
}

fn guidance() -> Text {
  match tools.chosen {
    :fish(kind) => "Press the water to place a {kind.name}, and drag any fish to move it."
    :pair if tools.suitor is not none => "Now pick its new mate, or the one that it has."
    :pair => "Pick two fish of a kind to pair them, or two mates to unpair them."
    :curtain => match lacks(maker.draft).first() {
      none => "Your school is parted, and it's ready to share."
      some(:enough_curtains(_, _)) => "Provide more curtains, or part your school with fewer."
      else => "Drag across the water to lay the curtains that part your school."
    }
  }
}

view Portrait() {
  <svg class="diver" viewBox="0 0 260 116" aria-hidden="true">
    <g class="breath">
      <circle cx="216" cy="24" r="3"/>
      <circle cx="226" cy="14" r="4.5"/>
      <circle cx="214" cy="7" r="2.2"/>
    </g>
    <path class="limb far" d="M 118 66 L 86 60 L 62 42"/>
    <path class="flipper far" d="M 66 38 L 30 8 Q 26 22 12 28 L 58 49 Z"/>
    <path class="limb far arm" d="M 166 58 L 186 76 L 212 70"/>
    <path class="hose" d="M 166 34 Q 178 26 180 44"/>
    <g transform="rotate(-14 140 42)">
      <rect class="air" x="110" y="32" width="58" height="19" rx="9.5"/>
      <path class="straps" d="M 126 32 V 52 M 152 32 V 52"/>
    </g>
    <path class="limb" d="M 118 70 L 88 84 L 58 78"/>
    <path class="flipper" d="M 60 72 L 10 58 Q 14 72 4 84 L 57 85 Z"/>
    <path class="limb trunk" d="M 120 67 L 162 57"/>
    <path class="stripe" d="M 92 82 L 120 69 L 156 60"/>
    <circle class="hood" cx="190" cy="44" r="17"/>
    <ellipse class="skin" cx="196" cy="47" rx="11" ry="12"/>
    <path class="straps" d="M 174 39 L 192 41"/>
    <rect class="mask" x="190" y="34" width="20" height="14" rx="6"/>
    <circle class="dark-part" cx="202" cy="41" r="2.2"/>
    <circle class="dark-part" cx="202" cy="56" r="4.5"/>
    <g transform="rotate(14 222 82)">
      <rect class="tablet" x="206" y="62" width="32" height="40" rx="4"/>
      <path
        class="tally"
        d="M 214 70 v 11 M 219 70 v 11 M 224 70 v 11 M 229 70 v 11 M 211 79 l 21 -7 M 219 86 v 10 M 224 86 v 10"
      />
    </g>
    <path class="limb arm" d="M 160 62 L 172 88 L 198 90"/>
    <circle class="skin" cx="204" cy="90" r="6"/>
  </svg>
}
