nav { display: flex; flex-wrap: wrap; align-items: center; gap: 6px }

.round {
  position: relative;
  display: grid;
  flex: none;
  place-items: center;
  width: 34px;
  height: 34px;
  border: 1px solid #9fe3ff3d;
  border-radius: 50%;
  color: var(--mist);
  font-size: 0.85rem;
  font-weight: 600;
}

.pearl { position: absolute; top: -3px; right: -3px; width: 12px }

.solved { border-color: #45e0b480; background: #0f5a5c; color: var(--foam) }
.round:hover { border-color: var(--foam) }
.round[aria-current="step"] { background: var(--foam); color: var(--deep) }
