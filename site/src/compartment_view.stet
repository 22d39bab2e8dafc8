import vectors { vec2 }

import ./census { Compartment }
import ./fish { Kind }
import ./outline { outline, tag_spot }
import ./screen
import ./shown

// A tag is given room for the largest size that the style sheet draws it at.
const largest_tag_scale = 1.25

// These are chosen for what they make of blue water: violet, teal and sea green. The fish's own
// red and yellow would turn it to mud.
table dye(kind: Kind) -> (Int, Int, Int) {
  :snapper => (225, 45, 175)
  :wrasse  => (0, 215, 95)
  :bream   => (165, 215, 65)
}

fn commonest(compartment: Compartment) -> List<Kind> {
  most = Kind.all.map(kind => compartment.count_of(kind)).max()
  Kind.all.filter(kind => compartment.count_of(kind) == most)
}

// Each fish adds a measure of its kind's dye to the water. That alone would come out gray, so a
// fish of the commonest kind adds four.
fn tint(compartment: Compartment) -> (Int, Int, Int) {
  leaders = commonest(compartment)
  dyes = compartment.fish.flat_map(fish => {
    List.filled(if leaders.has(fish.kind) { 4 } else { 1 }, dye(fish.kind))
  })

  (
    dyes.sum(it => it.0) / dyes.size,
    dyes.sum(it => it.1) / dyes.size,
    dyes.sum(it => it.2) / dyes.size,
  )
}

pub view Tints() {
  <g class="tints" class.bare={shown.curtains.is_empty()}>
    for i, compartment in shown.compartments key i { <Tint number={i} compartment={compartment}/> }
  </g>
}

// A compartment that holds one kind is sunlit, and pale along the inside of its edges. Faint
// strokes are layered for that, since a blur would be slow to redraw during a drag.
view Tint(number: Int, compartment: Compartment) {
  (red, green, blue) = tint(compartment)
  leaders = commonest(compartment)
  corners = outline(shown.curtains, compartment.sides)
  points = corners.map(it => "{it.x.to_fixed(1)},{it.y.to_fixed(1)}").join(" ")

  <g class="tint" class.mixed={compartment.is_mixed()} fill="rgb({red} {green} {blue})">
    <polygon class="light" points={points}/>
    <polygon class="wash" class.thin={leaders.size > 1} points={points}/>
    if leaders.size > 1 {
      <Streaks number={number} kinds={leaders} points={points}/>
    }
    if not compartment.is_mixed() {
      <clipPath id="inside-{number}"><polygon points={points}/></clipPath>
      <g class="rim" clip-path="url(#inside-{number})">
        for width in [10, 18, 27, 37, 48, 60, 74, 90] {
          <polygon points={points} stroke-width={width}/>
        }
      </g>
    }
  </g>
}

// An even blend of two dyes can look like plain water, so kinds that tie also show in soft streaks.
view Streaks(number: Int, kinds: List<Kind>, points: Str) {
  <linearGradient
    id="streaks-{number}"
    gradientUnits="userSpaceOnUse"
    x2={70 * (kinds.size - 1)}
    y2={35 * (kinds.size - 1)}
    spreadMethod="reflect"
  >
    for i, kind in kinds key i {
      (red, green, blue) = dye(kind)
      <stop offset={F64(i) / F64(kinds.size - 1)} stop-color="rgb({red} {green} {blue})"/>
    }
  </linearGradient>
  <polygon class="streaks" points={points} fill="url(#streaks-{number})"/>
}

pub view Tags() {
  <g class="tags" class.enlarged={screen.is_small}>
    for i, compartment in shown.compartments key i { <Tag compartment={compartment}/> }
  </g>
}

// A tag has a count for each kind in the compartment, and a tick if there's only one kind.
view Tag(compartment: Compartment) {
  live kinds = Kind.all.filter(kind => compartment.count_of(kind) > 0)
  live pitch = if @kinds.any(kind => compartment.count_of(kind) > 9) { 36 } else { 28 }
  live width = @kinds.size * @pitch + if compartment.is_mixed() { 10 } else { 26 }
  live across = if screen.is_tall { vec2(0.0, 1.0) } else { vec2(1.0, 0.0) }
  live arm = @across * F64(@width / 2 - 12) * largest_tag_scale
  live spot = tag_spot(shown.school, shown.curtains, compartment, @arm)

  <g
    class="tag"
    class.pure={not compartment.is_mixed()}
    transform="translate({@spot.x} {@spot.y})"
    role="img"
    aria-label={@kinds.map(kind => "{compartment.count_of(kind)} {kind.name}").join(", ")}
  >
    <g class="face upright">
      <rect x={-@width / 2} y="-12" width={@width} height="24" rx="12"/>
      for i, kind in @kinds key i {
        left = -@width / 2 + i * @pitch
        <circle class="dot-{kind.name}" cx={left + 13} r="4.5"/>
        <text x={left + 21} y="5">"{compartment.count_of(kind)}"</text>
      }
      if not compartment.is_mixed() {
        <path class="tick" d="M {@width / 2 - 19} 0 l 3.5 4 l 6.5 -8"/>
      }
    </g>
  </g>
}
