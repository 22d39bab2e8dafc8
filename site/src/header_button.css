:global(:root) { --header-button-height: 34px }

.pill {
  display: flex;
  flex: none;
  align-items: center;
  gap: 6px;
  height: var(--header-button-height);
  padding: 0 13px;
  border: 1px solid #9fe3ff3d;
  border-radius: 17px;
  color: var(--mist);
  font-size: 0.85rem;
  font-weight: 600;
}

.pill:hover { border-color: var(--foam) }
.current { background: var(--foam); color: var(--deep) }
.short { display: none }

@container (max-width: 1230px) {
  .pill {
    flex-direction: column;
    justify-content: center;
    gap: 1px;
    min-width: 40px;
    padding: 0 4px;
    border: none;
    border-radius: 9px;
    font-size: 0.68rem;
    line-height: 1.1;
  }

  .pill:hover:not(.current) { background: #9fe3ff1f }
}

@container (max-width: 960px) {
  .long { display: none }
  .short { display: inline }
}
