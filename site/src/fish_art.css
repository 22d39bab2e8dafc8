.snapper { --body: var(--snapper); --fin: #ffb3a6 }
.wrasse { --body: var(--wrasse); --fin: #c0a6ff }
.bream { --body: var(--bream); --fin: #fff0bd }

.body { fill: var(--body) }
.fin { fill: var(--fin) }
.belly { fill: #ffe3da }
.marks { fill: none; stroke-linecap: round }
.wrasse .marks { stroke: #146b8f; stroke-width: 1.4 }
.bream .marks { stroke: #b9771a; stroke-width: 2.2 }
