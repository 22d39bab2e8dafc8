.diver { display: block; width: 100%; max-width: 230px; margin-inline: auto }

/* The height is fixed, so that nothing moves when the words change. */
.speech {
  position: relative;
  display: grid;
  align-items: center;
  min-height: 4.2em;
  margin: 6px 0 0;
  padding: 0 16px;
  border-radius: 16px;
  background: #14446a;
  font-size: 0.94rem;
  line-height: 1.3;
}

.speech::before {
  content: "";
  position: absolute;
  inset: -6px 96px auto auto;
  width: 14px;
  height: 14px;
  rotate: 45deg;
  background: inherit;
}

path { fill: none; stroke-linecap: round; stroke-linejoin: round }

.breath { fill: #ffffff22; stroke: #d5f5ff }
.limb { stroke: #3179ad; stroke-width: 15 }
.limb.far { stroke: #215681 }
.arm { stroke-width: 11 }
.trunk { stroke-width: 28 }
.stripe { stroke: #8fe3ff; stroke-width: 3 }
.flipper { fill: var(--snapper) }
.flipper.far { fill: #c44f4f }
.air { fill: var(--bream) }
.straps, .hose { stroke: #153752; stroke-width: 3.5 }
.hood { fill: #3179ad }
.skin { fill: #d99c72 }
.mask { fill: #d5f5ff; stroke: var(--snapper); stroke-width: 2.5 }
.dark-part { fill: #0a2233 }
.tablet { fill: #f3f1e7 }
.tally { stroke: #3a5163; stroke-width: 1.4 }

.compact { display: grid; grid-template-columns: 88px 1fr; order: -1; align-items: center; gap: 8px }
.compact .speech { min-height: 3.9em; margin: 0; padding: 0 12px; font-size: 0.84rem }
.compact .speech::before { inset: calc(50% - 7px) auto auto -5px }

:global(.phone) .buddy { grid-template-columns: 64px 1fr; order: 1 }
:global(.phone) .speech { padding-block: 4px }
