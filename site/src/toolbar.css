/* The last two are for water.css. On a phone, the curtains left have a row above the buttons, and
   the draft's buttons take two rows. */
:global(:root) {
  --spare-size: 18px;
  --closed-count-height: 16px;
  --tool-height: 50px;
  --making-tool-height: 44px;
  --toolbar-height: calc(var(--spare-size) + var(--tool-height));
  --making-toolbar-height: calc(var(--closed-count-height) + 2 * var(--making-tool-height));
}

.toolbar { display: flex; flex-wrap: wrap; align-items: center; container-type: inline-size }
.toolbar button:hover:enabled { background: #9fe3ff1f }

.curtains-left { display: flex; align-items: center; gap: 10px; margin: 0 auto 0 4px; font-weight: 600 }
.spares { display: flex; gap: 5px }

.spare {
  width: var(--spare-size);
  height: var(--spare-size);
  border: 1.5px solid var(--foam);
  border-radius: 50%;
  background: radial-gradient(circle at 33% 30%, white 12%, #7fdcff66 28%);
}

.spare.used { border-style: dashed; background: none; opacity: 0.35 }

@container (max-width: 820px) {
  .toolbar button { flex: 1 0 44px; flex-direction: column; gap: 2px; height: var(--tool-height); padding: 0; font-size: 0.75rem }
}

@container (max-width: 550px) {
  .curtains-left { justify-content: center; width: 100%; margin: 0; font-size: 0.88rem }
}

:global(.short-phone) .curtains-left, :global(.narrow-phone) .curtains-left {
  line-height: var(--closed-count-height);
}

/* The draft has twice the buttons, which take two rows if one won't do. */
.tools { display: flex; flex: 6 0 312px; margin-inline: 10px }
.making button { flex: 1 0 44px; flex-direction: column; gap: 2px; height: var(--tool-height); padding: 0; font-size: 0.75rem }
.making > button { flex-basis: 52px }
.making .spares { display: none }
.making [aria-pressed="true"] { background: #9fe3ff38; box-shadow: inset 0 0 0 1px #9fe3ff80 }
.making .switch[aria-pressed="true"] { background: #0f5a5c; box-shadow: inset 0 0 0 1px var(--wrasse) }
.sample { flex: none; width: 24px; height: 20px; margin-block: -2px }

@container (max-width: 800px) {
  .making .curtains-left { font-size: 0.8rem }
  .tools { margin-inline: 4px }
}

@container (max-width: 745px) {
  .making .curtains-left { justify-content: center; width: 100%; margin: 0 }
}

@container (max-width: 640px) {
  .tools { flex-basis: 100%; margin: 0 }
  .making button { flex-basis: 44px; height: var(--making-tool-height); font-size: 0.72rem }
}
