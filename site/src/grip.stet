// How a press takes hold of a curtain.
import ./curtain { Curtain }
import ./geometry { Spot, signed_distance, spot_of }

// A curtain is held by one handle, and swings about the other, or else it's held by its bubbles.
// The keys hold both handles, which they keep unrounded so that many small turns don't drift.
pub type Grip = swing(pivot: Spot, handle: Spot) | slide(Curtain) | keys(from: Spot, to: Spot)

// Finds which curtain a press takes hold of, and how. Handles come first, and then the nearest.
pub fn grip_at(curtains: [Curtain], spot: Spot, reach: F64) -> (Size, Grip)? {
  var handles = List<(Size, Spot, Spot)>()
  for index, curtain in curtains {
    handles.push((index, spot_of(curtain.from), spot_of(curtain.to)))
    handles.push((index, spot_of(curtain.to), spot_of(curtain.from)))
  }

  (owner, pivot, handle) = try handles.min_by(((_, _, it)) => (it - spot).length())
  if (handle - spot).length() <= 1.5 * reach { return (owner, :swing(pivot, handle)) }

  nearest = try curtains.find_min_by(curtain => signed_distance(curtain, spot).abs())
  if signed_distance(curtains[nearest], spot).abs() > reach { return none }
  (nearest, :slide(curtains[nearest]))
}
