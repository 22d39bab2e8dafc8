import ./advice { is_found }
import ./geometry { direction_of, spot_of }
import ./play
import ./shown

// From anywhere in the water, this is past its edge.
const far = 1300.0

pub view Hints() {
  if play.stage == :round(:jetty) and shown.curtains.is_empty() and play.hints.is_empty() {
    <Demonstration/>
  }
  for i, hint in play.hints key i {
    if is_found(play.board, hint) { continue }
    (from, to) =
      (spot_of(hint.from) - direction_of(hint) * far, spot_of(hint.from) + direction_of(hint) * far)
    <path class="hint" d="M {from.x} {from.y} L {to.x} {to.y}"/>
  }
}

// Shows a newcomer the gesture, in a place that doesn't give the answer away.
view Demonstration() {
  <g class="demonstration" transform="translate(430 150) rotate(5)">
    <rect class="trail" x="-1.5" width="3" height="360"/>
    <circle class="fingertip" cy="360" r="15"/>
  </g>
}
