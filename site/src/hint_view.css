.hint { stroke: #ffe9a8; stroke-width: 3; stroke-dasharray: 12 12; stroke-linecap: round }

.demonstration { fill: #ffffff99 }

@media (prefers-reduced-motion: no-preference) {
  .trail { --start: scaleY(0) }
  .fingertip { --start: translateY(-360px) }
  .trail, .fingertip { animation: demonstrate 2.6s ease-in-out infinite }
}

@keyframes demonstrate {
  0%, 15% { transform: var(--start) }
  65% { transform: none; opacity: 1 }
  90%, 100% { opacity: 0 }
}
