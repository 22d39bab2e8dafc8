// The playing field, which turns the pointer's events into the hand's moves.
import vectors { vec2 }

import ./compartment_view { Tags, Tints }
import ./curtain { water_height, water_width }
import ./curtain_view { Curtains }
import ./game
import ./geometry { Spot }
import ./hand
import ./hint_view { Hints }
import ./result_card { ResultCard }
import ./scenery { Scenery }
import ./school_view { School, Ties }
import ./screen
import ./slate

live width = if screen.is_tall { water_height } else { water_width }
live height = if screen.is_tall { water_width } else { water_height }

pub view Water() {
  var can_grab = false

  <div
    class="tank"
    class.tall={screen.is_tall}
    class.making={game.is_making}
    style.--condition-count={slate.most_conditions}
  >
    <svg
      id="water"
      viewBox="0 0 {@width} {@height}"
      role="group"
      aria-label="The water"
      class.can-grab={@can_grab}
      class.won={game.is_won}
      class.holding={hand.is_dragging}
      on.pointerdown={
        if event.button == 0 { hand.press(event.id, spot_under(event), reach(event)) }
      }
      on.pointermove={
        hand.move(event.id, spot_under(event))
        @can_grab = hand.can_grab(spot_under(event), reach(event))
      }
      on.pointerup={hand.release(event.id)}
      on.pointercancel={hand.interrupt(event.id)}
    >
      // The tints are behind the scenery, so they never dull its light or its weed.
      <g class="field"><Tints/></g>
      <Scenery/>
      <g class="field">
        <g class="markings">
          if not game.is_making { <Hints/> }
          <Ties/>
          <Tags/>
        </g>
        <School/>
        <g class="curtains"><Curtains/></g>
      </g>
    </svg>
    if game.is_won { <ResultCard/> }
  </div>
}

fn units_per_pixel(event: PointerEvent) -> F64 { F64(@width) / event.width }

fn spot_under(event: PointerEvent) -> Spot {
  pixels = if screen.is_tall { vec2(event.y, event.x) } else { vec2(event.x, event.y) }
  pixels * units_per_pixel(event)
}

// A finger is less exact than a mouse.
fn reach(event: PointerEvent) -> F64 {
  (if event.touch { 18.0 } else { 13.0 }) * units_per_pixel(event)
}
