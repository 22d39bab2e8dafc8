.schools { width: 480px; background: var(--panel); color: var(--foam) }

header { display: flex; align-items: center; justify-content: space-between }
h2 { margin: 0; font: 700 1.7rem var(--font-heading) }
div { outline: none }
p, small { color: var(--mist) }

li { gap: 6px }
li button { flex: none }
.about { display: grid; flex: 1; justify-items: start; min-width: 0; overflow-wrap: anywhere }
.standing { display: flex; align-items: center; gap: 6px; color: var(--wrasse) }
.pearl { width: 12px }
