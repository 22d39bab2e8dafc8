.startle { fill: #ff8fb82e; stroke: var(--alarm); stroke-width: 2 }

.cord { stroke: #ffd3e4; stroke-width: 2.5; stroke-dasharray: 0 7; stroke-linecap: round }
.heart { fill: var(--alarm); transition: transform 0.2s, fill 0.2s }
.cut .cord { opacity: 0.4 }
.cut .heart { fill: #dde6ec }
.cut .left { transform: translateX(-4px) rotate(-18deg) }
.cut .right { transform: translateX(4px) rotate(18deg) }
