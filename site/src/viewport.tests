// The windows that the page tests use. Sizes here are in pixels.
import test_tabs { BoundingBox, BrowserTab }
import vectors { vec2 }

import ./geometry { Spot }

pub data Viewport { width: Int, height: Int }

pub fn Viewport.new(width: Int, height: Int) -> Viewport { Viewport { width, height } }

// A new tab is this size.
pub const laptop = Viewport(1280, 800)

// Here a unit of the water is one pixel.
pub const desktop = Viewport(1400, 820)

pub const upright_phone = Viewport(390, 800)
pub const sideways_phone = Viewport(844, 390)
pub const smallest_phone = Viewport(320, 550)

pub const phones: List<Viewport> = [
  sideways_phone,
  upright_phone,
  Viewport(932, 430),
  Viewport(430, 880),
  Viewport(667, 375),
  Viewport(375, 667),
]

// The room that small phones have inside their browsers' bars.
pub const short_phones: List<Viewport> = [
  smallest_phone,
  Viewport(320, 568),
  Viewport(360, 560),
  Viewport(375, 553),
  Viewport(375, 629),
  Viewport(360, 640),
]

pub fn resize(tab: BrowserTab, window: Viewport) { tab.resize(window.width, window.height) }

pub fn Viewport.box(self) -> BoundingBox {
  BoundingBox { x: 0.0, y: 0.0, width: F64(@width), height: F64(@height) }
}

// Whether the water should stand on end. The page isn't asked, so that tests can hold it to this.
pub fn Viewport.is_tall(self) -> Bool { @width <= 860 and @height >= @width }

// Takes a place in the puzzle to its place on the screen, or back again.
pub fn Viewport.turned(self, spot: Spot) -> Spot {
  if @is_tall() { vec2(spot.y, spot.x) } else { spot }
}
