.diver { display: block; width: 100%; max-width: 230px; margin-inline: auto }

path { fill: none; stroke-linecap: round; stroke-linejoin: round }

.breath { fill: #ffffff22; stroke: #d5f5ff }
.limb { stroke: #3179ad; stroke-width: 15 }
.limb.far { stroke: #215681 }
.arm { stroke-width: 11 }
.trunk { stroke-width: 28 }
.stripe { stroke: #8fe3ff; stroke-width: 3 }
.flipper { fill: var(--snapper) }
.flipper.far { fill: #c44f4f }
.air { fill: var(--bream) }
.straps, .hose { stroke: #153752; stroke-width: 3.5 }
.hood { fill: #3179ad }
.skin { fill: #d99c72 }
.mask { fill: #d5f5ff; stroke: var(--snapper); stroke-width: 2.5 }
.dark-part { fill: #0a2233 }
.tablet { fill: #f3f1e7 }
.tally { stroke: #3a5163; stroke-width: 1.4 }
