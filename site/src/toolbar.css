.toolbar { display: flex; flex-wrap: wrap; align-items: center; container-type: inline-size }
.toolbar button:hover:enabled { background: #9fe3ff1f }

.supply { display: flex; align-items: center; gap: 10px; margin: 0 auto 0 4px; font-weight: 600 }
.spares { display: flex; gap: 5px }

.spare {
  width: 18px;
  height: 18px;
  border: 1.5px solid var(--foam);
  border-radius: 50%;
  background: radial-gradient(circle at 33% 30%, white 12%, #7fdcff66 28%);
}

.spare.used { border-style: dashed; background: none; opacity: 0.35 }

@container (max-width: 820px) {
  .toolbar button { flex: 1 0 44px; flex-direction: column; gap: 2px; height: 50px; padding: 0; font-size: 0.75rem }
}

@container (max-width: 550px) {
  .supply { justify-content: center; width: 100%; margin: 0; font-size: 0.88rem }
}
