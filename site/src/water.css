.tank {
  position: relative;
  overflow: hidden;
  border-radius: 18px;
  background: linear-gradient(172deg, #086199, #053a72 45%, #04244f);
  box-shadow: 0 0 0 1px #9fe3ff2e;
}

#water {
  position: relative;
  display: block;
  width: 100%;
  cursor: crosshair;
  touch-action: none;
  user-select: none;
  -webkit-user-select: none;
}

#water.can-grab { cursor: grab }
#water.holding { cursor: grabbing }
#water.won { cursor: default }

.won .markings { opacity: 0; transition: opacity 0.4s 0.2s }
.won .curtains { opacity: 0.35; transition: opacity 0.8s 1.2s }

.tall .field, .tall :global(.upright) { transform: matrix(0, 1, 1, 0, 0, 0) }

/* A finger on the water can't scroll the page, so the water never fills the window. */
@media (max-width: 860px) {
  .tank { width: min(100%, (100svh - 70px) * 1000 / 660); margin-inline: auto }
  .tall { width: min(100%, max(290px, (100svh - 250px) * 660 / 1000)) }
}

/* An upright phone shows the header, the toolbar and the conditions with the water. Each of their
   style sheets gives its own height, and the water is as wide as the least of these allows.

   The usual width leaves room for any school with the page's gaps open, so the water is one size in
   every round. It has a floor, which a round reaches just where a phone counts as short.

   The tight width is all that's left for this school once the gaps have closed up. It takes over
   where even the floor wouldn't fit. */
:global(.upright-phone) .tank {
  --floor: 260px;
  --toolbar: var(--toolbar-height);
  --conditions: calc(var(--conditions-base) + var(--condition-count) * var(--condition-height));
  --usual-height: calc(100svh - var(--toolbar) - var(--usual-surround));
  --tight-height: calc(100svh - var(--toolbar) - var(--tight-surround) - var(--conditions));
  --usual-width: max(var(--floor), var(--usual-height) * 660 / 1000);
  --tight-width: calc(var(--tight-height) * 660 / 1000);
  width: min(100%, var(--usual-width), var(--tight-width));
}

/* The draft's toolbar has a second row, which comes out of the floor too. */
:global(.upright-phone) .tank.making { --floor: 220px; --toolbar: var(--making-toolbar-height) }

:global(.sideways-phone) .tank { grid-area: 2 / 1 / span 5; align-self: start; width: 100% }

/* The draft has one more row beside it, for the curtains provided. */
:global(.sideways-phone) .tank.making { grid-row-end: span 6 }
