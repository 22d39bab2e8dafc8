import ./curtain { Curtain }
import ./fish { is_clear }
import ./game
import ./geometry { direction_of }
import ./hand
import ./shown

pub view Curtains() {
  // The focus is only taken from another curtain or a fish, so that a button can be pressed again.
  task move_the_focus {
    restart on hand.selected_curtain

    slot = hand.selected_curtain else return
    if not Window.find("#water :focus", "id").is_empty() { Window.focus("curtain-{slot + 1}") }
  }

  <defs>
    <pattern
      id="large-bubbles"
      class="bubbles"
      y="-8"
      width="72"
      height="16"
      patternUnits="userSpaceOnUse"
    >
      for (x, y, radius) in [(6, 7, 4.2), (20, 10, 2.8), (33, 6, 3.4), (48, 9, 4.8), (63, 6, 2.6)]
          key x {
        <circle cx={x} cy={y} r={radius}/>
      }
    </pattern>
    <pattern
      id="small-bubbles"
      class="bubbles"
      y="-8"
      width="36"
      height="16"
      patternUnits="userSpaceOnUse"
    >
      for (x, y, radius) in [(3, 3, 1.0), (11, 12, 1.4), (20, 5, 1.6), (29, 13, 0.9)] key x {
        <circle cx={x} cy={y} r={radius}/>
      }
    </pattern>
  </defs>
  for slot, it in shown.slots key slot {
    if it is some(curtain) { <BubbleCurtain slot={slot} curtain={curtain}/> }
  }
}

view BubbleCurtain(slot: Size, curtain: Curtain) {
  <g
    id="curtain-{slot + 1}"
    class="curtain"
    tabindex={if game.is_won { -1 } else { 0 }}
    role="group"
    aria-label="Curtain {slot + 1}"
    on.focus={hand.select_curtain(slot)}
    class.selected={hand.selected_curtain == slot}
    class.blocked={not is_clear(shown.school, curtain)}
  >
    <g class="stream" transform={along(curtain)}>
      <path class="glow" d="M -1300 0 H 1300"/>
      <path class="thread" d="M -1300 0 H 1300"/>
      <rect class="rising" x="-1300" y="-8" width="2600" height="16" fill="url(#large-bubbles)"/>
      <rect
        class="rising slowly"
        x="-1300"
        y="-8"
        width="2600"
        height="16"
        fill="url(#small-bubbles)"
      />
    </g>
    for end, handle in [curtain.from, curtain.to] key end {
      <g class="handle end-{end}" transform="translate({handle.x} {handle.y})">
        <circle class="float" r="12"/>
        <circle class="pin" r="4"/>
      </g>
    }
  </g>
}

// A transform that lays the x axis along the curtain, pointing up so that the bubbles rise.
fn along(curtain: Curtain) -> Text {
  direction = direction_of(curtain)
  degrees = direction.y.atan2(direction.x).to_degrees().floor_mod(180.0) - 180.0
  "translate({curtain.from.x} {curtain.from.y}) rotate({degrees.to_fixed(3)})"
}
