/* The water decides which fish a press takes, so a fish gets the focus only by Tab. */
.fish { outline: none; pointer-events: none }
.fish:focus-visible .halo { stroke-width: 4 }

.startle { fill: #ff8fb82e; stroke: var(--alarm); stroke-width: 2 }
.halo { fill: #e4f9ff14; stroke: var(--foam); stroke-width: 2 }
.courting { stroke: #ffd3e4; stroke-width: 4; stroke-dasharray: 0 8; stroke-linecap: round }

.cord { stroke: #ffd3e4; stroke-width: 2.5; stroke-dasharray: 0 7; stroke-linecap: round }
.heart { fill: var(--alarm); transition: transform 0.2s, fill 0.2s }
.cut .cord { opacity: 0.4 }
.cut .heart { fill: #dde6ec }
.cut .left { transform: translateX(-4px) rotate(-18deg) }
.cut .right { transform: translateX(4px) rotate(18deg) }

@media (prefers-reduced-motion: no-preference) {
  .leaving .pose { transition: translate 1.1s 0.4s ease-in-out, rotate 0.5s 0.4s, scale 0.3s 0.4s }
  .leaving .swim-off { transition: translate 2.8s 1.8s ease-in }
  .leaving :global(.tail) { transform-origin: -10px 0; animation: beat 0.18s infinite alternate }
}

@media (prefers-reduced-motion: reduce) {
  .swim-off { translate: none !important }
}

@keyframes beat {
  to { transform: scaleX(0.55) }
}
