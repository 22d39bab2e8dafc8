.wishes { width: 400px; background: var(--panel); color: var(--foam) }
h2 { font: 700 1.7rem var(--font-heading) }
p { color: var(--mist) }
.unfinished { display: flex; flex-wrap: wrap; gap: 8px }
