// The backdrop. It's dim and has no hard straight edges, so that nothing in it looks like a curtain
// or a fish.

pub view Scenery() {
  <svg viewBox="0 0 1000 660" preserveAspectRatio="xMinYMax slice" aria-hidden="true">
    <defs>
      <radialGradient id="sunbeam">
        <stop offset="0" stop-color="#d8fbff" stop-opacity="0.2"/>
        <stop offset="1" stop-color="#d8fbff" stop-opacity="0"/>
      </radialGradient>
    </defs>
    for (x, width) in [(170, 46), (330, 80), (480, 34), (640, 66), (850, 44)] key x {
      <ellipse rx={width} ry="560" fill="url(#sunbeam)" transform="translate({x} -40) rotate(14)"/>
    }
    <path
      class="far"
      d="M 0 520 Q 60 470 130 520 T 260 560 Q 380 520 500 575 T 740 560 Q 800 490 880 505 T 1000 450 V 660 H 0 Z"
    />
    for (x, size) in [(34, 1.25), (78, 0.85), (118, 0.55), (610, 0.42), (905, 0.75), (958, 1.15)]
        key x {
      <g transform="translate({x} 660) scale({size})"><Kelp/></g>
    }
    for (x, size) in [(235, 0.9), (790, 1.1)] key x {
      <path
        class="coral"
        transform="translate({x} 640) scale({size})"
        d="M 0 0 V -70 M 0 -18 Q -26 -22 -28 -56 M 0 -28 Q 24 -32 26 -64 M -22 -30 Q -42 -30 -46 -44 M 20 -38 Q 40 -36 44 -50 M 0 -48 Q -12 -54 -13 -76"
      />
    }
    <path
      class="near"
      d="M 0 610 Q 70 575 150 618 Q 260 605 340 636 Q 470 618 560 640 Q 680 622 740 630 Q 840 590 900 612 T 1000 590 V 660 H 0 Z"
    />
  </svg>
}

view Kelp() {
  <path class="stalk" d="M 0 0 Q 10 -60 0 -120 T 0 -240"/>
  for leaf in 0..8 {
    <path
      class="leaf"
      transform="translate(0 {-30 - leaf * 29}) scale({if leaf % 2 == 0 { 1 } else { -1 }} 1)"
      d="M -2 0 Q 32 -12 30 -56 Q 4 -40 -2 0 Z"
    />
  }
}
