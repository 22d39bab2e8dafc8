.share { width: 460px; background: var(--panel); color: var(--foam) }

h2 { margin: 0 0 10px; font: 700 1.5rem / 1.2 var(--font-heading); overflow-wrap: anywhere }
p { min-height: 1.5em; margin: 8px 0; color: var(--mist) }
input { width: 100% }
footer { display: flex; justify-content: end; gap: 8px; margin-top: 12px }
