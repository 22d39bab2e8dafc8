// Measures where the browser has put things, after every transform and style, for the page tests.
import test_tabs { BoundingBox, BrowserTab, css }
import vectors { vec2 }

import ./geometry { Spot }

pub fn is_inside(inner: BoundingBox, outer: BoundingBox) -> Bool {
  outer.x <= inner.x
    and inner.x + inner.width <= outer.x + outer.width
    and outer.y <= inner.y
    and inner.y + inner.height <= outer.y + outer.height
}

pub data Area { low: Spot, high: Spot }

pub fn Area.around(spots: [Spot]) -> Area {
  var area = Area { low: spots[0], high: spots[0] }
  for spot in spots {
    area = Area { low: area.low.min(spot), high: area.high.max(spot) }
  }

  area
}

pub fn Area.middle(self) -> Spot { @low.mix(@high, 0.5) }

pub fn Area.holds(self, spot: Spot) -> Bool { are_near(spot.max(@low).min(@high), spot) }

pub fn Area.matches(self, other: Area) -> Bool {
  are_near(@low, other.low) and are_near(@high, other.high)
}

// This allows for the browser's rounding, and is less than a pixel.
pub fn are_near(a: Spot, b: Spot) -> Bool { (a - b).length() < 0.5 }

// A ruler measures right and down from the water's top left corner, as the screen shows it. The
// water's longer side is 1000.
pub type Ruler { tab: BrowserTab, water: BoundingBox }

pub fn Ruler.new(tab: BrowserTab) -> Ruler { Ruler { tab, water: tab.bounding_box(css("#water")) } }

pub fn Ruler.areas(self, selector: Str) -> List<Area> {
  target = css("#water {selector}")
  if @tab.count(target) == 0 { return [] }

  scale = 1000.0 / max(@water.width, @water.height)
  @tab.bounding_boxes(target).map(box => {
    low = vec2(box.x - @water.x, box.y - @water.y) * scale
    Area { low, high: low + vec2(box.width, box.height) * scale }
  })
}

pub fn Ruler.middles(self, selector: Str) -> List<Spot> {
  @areas(selector).map(area => area.middle())
}

// For things that are drawn at whole numbers, such as floats.
pub fn Ruler.places(self, selector: Str) -> List<Spot> {
  @middles(selector).map(middle => middle.map(it => it.round()))
}
