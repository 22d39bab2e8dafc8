.open-water {
  display: flex;
  flex: none;
  align-items: center;
  gap: 6px;
  height: 34px;
  padding: 0 13px;
  border: 1px solid #9fe3ff3d;
  border-radius: 17px;
  color: var(--mist);
  font-size: 0.85rem;
  font-weight: 600;
}

.open-water:hover { border-color: var(--foam) }
.current { background: var(--foam); color: var(--deep) }

.wishes { width: 400px; background: var(--panel); color: var(--foam) }
h2 { font: 700 1.7rem var(--font-heading) }
p { color: var(--mist) }
.unfinished { display: flex; flex-wrap: wrap; gap: 8px }
