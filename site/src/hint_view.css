.hint { stroke: #ffe9a8; stroke-width: 3; stroke-dasharray: 12 12; stroke-linecap: round }

.demonstration { stroke: white; stroke-linecap: round }
.trail { stroke-width: 3; stroke-dasharray: 100 200; stroke-opacity: 0.5 }
.fingertip { stroke-width: 30; stroke-dasharray: 0 300; stroke-dashoffset: -99.9; stroke-opacity: 0.6 }

@media (prefers-reduced-motion: no-preference) {
  .trail { animation: trail 2.6s ease-in-out infinite }
  .fingertip { animation: fingertip 2.6s ease-in-out infinite }
}

@keyframes trail {
  0%, 15% { stroke-dashoffset: 100 }
  65% { stroke-dashoffset: 0; opacity: 1 }
  90%, 100% { opacity: 0 }
}

@keyframes fingertip {
  0%, 15% { stroke-dashoffset: 0 }
  65% { stroke-dashoffset: -99.9; opacity: 1 }
  90%, 100% { opacity: 0 }
}
