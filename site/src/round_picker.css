:global(:root) { --round-size: 34px; --narrow-round-gap: 3px }

/* The rounds shrink if the header is short of room. */
nav { display: flex; flex: 0 1 474px; align-items: center; gap: 6px; min-width: 0 }

.round {
  position: relative;
  display: grid;
  flex: 0 1 var(--round-size);
  place-items: center;
  min-width: 0;
  height: auto;
  min-height: 0;
  aspect-ratio: 1;
  border: 1px solid #9fe3ff3d;
  border-radius: 50%;
  color: var(--mist);
  font-size: 0.85rem;
  font-weight: 600;
}

.pearl { position: absolute; top: -3px; right: -3px; width: 12px }

.solved { border-color: #45e0b480; background: #0f5a5c; color: var(--foam) }
.round:hover { border-color: var(--foam) }
.round[aria-current="step"] { background: var(--foam); color: var(--deep) }

@media (max-width: 860px) {
  nav { order: 1; flex-basis: 100%; justify-content: center; gap: var(--narrow-round-gap) }
  .round { font-size: 0.78rem }
}

/* Here the twelve rounds have a row of their own, and are as tall as they have room to be wide. */
:global(.upright-phone) {
  --rounds-height: min(
    var(--round-size),
    (100vw - 2 * var(--side-margin) - 11 * var(--narrow-round-gap)) / 12
  );
}

:global(.sideways-phone) nav { order: 0; flex: 1; justify-content: center; gap: 3px }
