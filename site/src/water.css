.tank {
  position: relative;
  overflow: hidden;
  border-radius: 18px;
  background: linear-gradient(172deg, #086199, #053a72 45%, #04244f);
  box-shadow: 0 0 0 1px #9fe3ff2e;
}

#water {
  position: relative;
  display: block;
  width: 100%;
  cursor: crosshair;
  touch-action: none;
  user-select: none;
  -webkit-user-select: none;
}

#water.can-grab { cursor: grab }
#water.holding { cursor: grabbing }
#water.won { cursor: default }

.won .markings { opacity: 0; transition: opacity 0.4s 0.2s }
.won .curtains { opacity: 0.35; transition: opacity 0.8s 1.2s }

.tall .field, .tall :global(.upright) { transform: matrix(0, 1, 1, 0, 0, 0) }

/* A finger on the water can't scroll the page, so the water never fills the window. */
@media (max-width: 860px) {
  .tank { width: min(100%, (100svh - 70px) * 1000 / 660); margin-inline: auto }
  .tall { width: min(100%, max(290px, (100svh - 250px) * 660 / 1000)) }
}

/* A phone leaves room for the round's conditions too. */
@media (max-width: 600px) and (orientation: portrait) {
  .tall { width: min(100%, max(260px, (100svh - 268px) * 660 / 1000)) }

  /* The draft's toolbar has a second row. */
  .tall.making { width: min(100%, max(220px, (100svh - 304px) * 660 / 1000)) }
}

@media (max-width: 960px) and (max-height: 500px) and (orientation: landscape) {
  .tank { grid-area: 2 / 1 / span 5; align-self: start; width: 100% }

  /* The draft has one more row beside it, for the curtains provided. */
  .tank.making { grid-row-end: span 6 }
}
