.help { width: 780px; max-width: 94vw; background: var(--panel); color: var(--foam) }

header { display: flex; align-items: center; justify-content: space-between }
h2 { margin: 0; font: 700 1.7rem var(--font-heading) }

.halves { display: grid; grid-template-columns: repeat(auto-fit, minmax(240px, 1fr)); gap: 20px 36px }
ul { display: grid; align-content: start; gap: 12px; margin: 0; padding: 0; list-style: none }
li, p { color: var(--mist) }
b { color: var(--foam) }
p { margin: 0 0 10px }
p, .keys { font-size: 0.88rem }
.more { margin-top: 16px }
