.bubbles { fill: #ffffff38; stroke: #f0fdffe0; stroke-width: 1 }

/* The water decides which curtain a press takes, so a curtain gets the focus only by Tab. */
.curtain { color: var(--foam); outline: none; pointer-events: none }
.curtain.blocked { color: var(--alarm) }

.glow { stroke: currentColor; stroke-width: 14; opacity: 0.1 }
.thread { stroke: currentColor; stroke-width: 1.2; opacity: 0.5 }
.blocked .glow, .curtain:focus-visible .glow { opacity: 0.4 }
.blocked .rising { opacity: 0.55 }

.float { fill: #072a45cc; stroke: currentColor; stroke-width: 2.5 }
.pin { fill: currentColor }
.selected .float { fill: currentColor; stroke: #072a45; stroke-width: 1 }
.selected .pin { fill: #072a45 }

@media (prefers-reduced-motion: no-preference) {
  .rising { animation: rise 1.7s linear infinite }
  .slowly { animation-duration: 2.9s }
}

/* Both patterns repeat within this distance, so the loop has no seam. */
@keyframes rise {
  to { transform: translateX(72px) }
}
