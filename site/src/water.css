.tank {
  position: relative;
  overflow: hidden;
  border-radius: 18px;
  background: linear-gradient(172deg, #086199, #053a72 45%, #04244f);
  box-shadow: 0 0 0 1px #9fe3ff2e;
}

#water {
  position: relative;
  display: block;
  width: 100%;
  cursor: crosshair;
  touch-action: none;
  user-select: none;
  -webkit-user-select: none;
}

#water.can-grab { cursor: grab }
#water.holding { cursor: grabbing }
#water.won { cursor: default }

.won .markings { opacity: 0; transition: opacity 0.4s 0.2s }
.won .curtains { opacity: 0.35; transition: opacity 0.8s 1.2s }

.tall .field, .tall :global(.upright) { transform: matrix(0, 1, 1, 0, 0, 0) }

/* A finger on the water can't scroll the page, so the water never fills the window. */
@media (max-width: 860px) {
  .tank { width: min(100%, (100svh - 70px) * 1000 / 660); margin-inline: auto }
  .tall { width: min(100%, max(290px, (100svh - 250px) * 660 / 1000)) }
}

/* A phone leaves room for the conditions too, with their longest words, so the water never moves.
   These are the other parts' heights, with their gaps, once app.css has closed those up. */
:global(.upright-phone) .tank {
  --header: calc(48px + min(34px, (100vw - 57px) / 12));
  --toolbar: 74px;
  --conditions: 26px;
  --wrapped-lines: 18px;
  --room: calc(100svh - var(--header) - var(--toolbar) - var(--conditions) - var(--wrapped-lines));
  --ideal-width: max(260px, (100svh - 268px) * 660 / 1000);
  width: min(100%, var(--ideal-width), var(--room) * 660 / 1000);
}

:global(.upright-phone:has(.condition:nth-child(2))) .tank:not(.making) { --conditions: 46px }
:global(.upright-phone:has(.condition:nth-child(3))) .tank:not(.making) { --conditions: 66px }

/* The draft's toolbar has a second row, and its conditions come and go. */
:global(.upright-phone) .tank.making {
  --toolbar: 110px;
  --conditions: 66px;
  --ideal-width: max(220px, (100svh - 304px) * 660 / 1000);
}

:global(.narrow-phone) .tank { --wrapped-lines: 36px }

@media (min-width: 575px) {
  :global(.upright-phone) .tank { --wrapped-lines: 0px }
}

:global(.sideways-phone) .tank { grid-area: 2 / 1 / span 5; align-self: start; width: 100% }

/* The draft has one more row beside it, for the curtains provided. */
:global(.sideways-phone) .tank.making { grid-row-end: span 6 }
