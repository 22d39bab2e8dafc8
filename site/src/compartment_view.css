/* A finished compartment is in the sun, and a mixed one is in a light shade. */
.light { fill: #0078f0; fill-opacity: 0.26 }
.mixed .light { fill: #020c38; fill-opacity: 0.34 }
.wash { fill-opacity: 0.27 }
.mixed .wash { fill-opacity: 0.25 }
.mixed .thin { fill-opacity: 0.16 }
.streaks { fill-opacity: 0.1 }
.rim { fill: none; stroke: #c8f6ff; stroke-opacity: 0.035; stroke-linejoin: round }
.rim :first-child { stroke-opacity: 0.3 }

/* Until there's a curtain, the water stays blue. */
.bare .wash { fill-opacity: 0.04 }
.bare .light, .bare .streaks, .bare .rim { display: none }

.tag rect { fill: #04182ab8 }
.tag text { fill: var(--foam); font-size: 14px; font-weight: 700 }
.pure rect { fill: #04182ae0; stroke: #ffffffa0 }
.tick { fill: none; stroke: var(--foam); stroke-width: 2; stroke-linecap: round; stroke-linejoin: round }

.dot-snapper { fill: var(--snapper) }
.dot-wrasse { fill: var(--wrasse) }
.dot-bream { fill: var(--bream) }

/* A phone draws the water at about half size, so these figures come to nearly 11 pixels. */
.enlarged .face { scale: 1.25 }
.enlarged .tag text { font-size: 17px; translate: 0 1px }
