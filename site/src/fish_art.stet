// The three kinds differ in shape and markings as well as in color. Each is drawn at the origin,
// facing right, and stays within `fish_radius` of it.
import ./fish { Kind }

pub view FishArt(kind: Kind) {
  <g class="fish-art {kind.name}">
    match kind {
      :snapper => <Snapper/>
      :wrasse => <Wrasse/>
      :bream => <Bream/>
    }
  </g>
}

view Snapper() {
  <path class="fin tail" d="M -9 0 L -19.5 -10.5 Q -19 -4 -16.5 0 Q -19 4 -19.5 10.5 Z"/>
  <path
    class="fin"
    d="M -8 -4 L -8 -12 L -4.5 -11 L -3 -16 L 0 -13.5 L 2.5 -18 L 5 -14 L 8 -17 L 11 -8 Z"
  />
  <path class="fin" d="M -6 4 L -7 12 L 0 8 Z M 4 8 L 3 16 L 11 8 Z"/>
  <path class="body" d="M 22.5 1.5 C 17 -13 0 -16 -12 -2 V 2 C 0 13 16 12 22.5 1.5 Z"/>
  <path class="belly" d="M 21 3.5 C 14 11.5 0 12 -10.5 3 Q 5 7.5 21 3.5 Z"/>
  <path class="fin" d="M 9 1 Q 3 -2 -1 1 Q 3 6 9 3 Z"/>
  <Eye x={14.5} y={-2.5}/>
}

view Wrasse() {
  <path class="fin tail" d="M -11 0 L -20 -8 Q -24.5 0 -20 8 Z"/>
  <path class="fin" d="M -11 -3 L -13 -10 Q 0 -17 11 -6 Z M -11 3 L -13 10 Q -3 14 4 7 Z"/>
  <path class="body" d="M 22.8 0 C 15 -10 -2 -11 -14 -3 V 3 C -2 11 15 10 22.8 0 Z"/>
  <path class="marks" d="M -10 -1.5 Q -1 -5.5 9 -3.5 M -10 1.8 Q 0 0 9 1 M -3 5.2 Q 7 6 17 2.5"/>
  <Eye x={14.5} y={-1.8}/>
}

view Bream() {
  <path class="fin tail" d="M -9 0 L -20 -9 Q -17 0 -20 9 Z"/>
  <path class="fin" d="M -9 -5 L -11 -15 Q 0 -25 12 -12 Z M -9 5 L -10 15 Q -2 22 7 14 Z"/>
  <path class="body" d="M 21 1 C 19 -19 -6 -22 -12 -2 V 2 C -6 21 17 19 21 1 Z"/>
  <path class="marks" d="M -5 -8 Q -7 0 -5 8 M 0.5 -12 Q -2 0 0.5 12 M 6.5 -12.5 Q 3.5 0 6.5 12.5"/>
  <Eye x={13.5} y={-3.0}/>
}

view Eye(x: F64, y: F64) {
  <circle cx={x} cy={y} r="2.9" fill="white"/>
  <circle cx={x + 0.6} cy={y} r="1.7" fill="#0a2233"/>
}
