.startle { fill: #ff8fb82e; stroke: var(--alarm); stroke-width: 2 }
