// The playing field.
import ./curtain { water_height, water_width }
import ./scenery { Scenery }
import ./school_view { School }

pub view Water() {
  <div class="tank">
    <Scenery/>
    <svg id="water" viewBox="0 0 {water_width} {water_height}" role="group" aria-label="The water">
      <School/>
    </svg>
  </div>
}
