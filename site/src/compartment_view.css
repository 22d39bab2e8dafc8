/* The shade takes out much of the water's blue, which would turn a warm dye gray. */
.shade { fill: black; fill-opacity: 0.62; stroke: none }
.wash { stroke: none; fill-opacity: 0.44 }
.mixed .wash { fill-opacity: 0.3 }
.rim { fill: none; stroke-opacity: 0.055; stroke-linejoin: round }
.rim :first-child { stroke-opacity: 0.4 }

/* Until there's a curtain, the water stays blue. */
.bare .shade { fill-opacity: 0 }
.bare .wash { fill-opacity: 0.06 }

.tag rect { fill: #04182ab8 }
.tag text { fill: var(--foam); font-size: 14px; font-weight: 700 }
.pure rect { fill: #04182ae0; stroke: #ffffffa0 }
.tick { fill: none; stroke: var(--foam); stroke-width: 2; stroke-linecap: round; stroke-linejoin: round }

.dot-snapper { fill: var(--snapper) }
.dot-wrasse { fill: var(--wrasse) }
.dot-bream { fill: var(--bream) }

/* A phone draws the water at about half size, so these figures come to nearly 11 pixels. */
@media (max-width: 600px),
  (max-width: 960px) and (max-height: 500px) and (orientation: landscape) {
  .face { scale: 1.25 }
  .tag text { font-size: 17px; translate: 0 1px }
}
