.slate {
  --paper: #f3f1e7;
  --pencil: #4b6272;
  display: grid;
  gap: 14px;
  padding: 18px 20px 20px;
  border-radius: 18px;
  background: var(--paper);
  box-shadow: inset 0 -4px #0000001a, 0 18px 40px #0006;
  color: #12293b;
}

hgroup p, h3 {
  margin: 0;
  color: var(--pencil);
  font: 700 0.72rem / 1.5 var(--font-sans);
  letter-spacing: 0.09em;
  text-transform: uppercase;
}

h2 { margin: 0; font: 700 1.75rem / 1.15 var(--font-heading); overflow-wrap: anywhere }
h3 { margin-bottom: 8px; padding-top: 12px; border-top: 1px dashed #12293b40 }

input, select, option { border-color: #7d909c; background-color: white; color: inherit }
input { width: 100%; font: 700 1.2rem var(--font-heading) }
input::placeholder { color: #6b7f8c }

.provided { display: flex; align-items: center; justify-content: space-between; gap: 8px; font-weight: 700 }
.provided select { --muted-foreground: var(--pencil); width: auto; color-scheme: light }

ul { display: grid; gap: 8px; margin: 0; padding: 0; list-style: none }
li { margin: 0 }

.condition { display: flex; gap: 10px; font-size: 0.95rem; line-height: 1.35 }
.condition small { display: block; color: var(--pencil); font-size: 0.85rem }

.box {
  display: grid;
  flex: none;
  place-content: center;
  width: 22px;
  height: 22px;
  border: 2px solid #7d909c;
  border-radius: 7px;
}

.met .box { border-color: #0c7d5c; background: #0c7d5c; color: white }

.tally { display: grid; grid-template-columns: 36px 1fr auto; gap: 0 10px; font-size: 0.92rem }
.tally svg { grid-row: span 2; width: 36px; border-radius: 50%; background: #0b4570 }
.name { font-weight: 600; text-transform: capitalize }
.count { font-variant-numeric: tabular-nums }
.bar { grid-column: 2 / -1; height: 6px; overflow: hidden; border-radius: 3px; background: #12293b1f }
.bar span { display: block; height: 100%; background: var(--ink); transition: width 0.2s }

.snapper { --ink: #e5483f }
.wrasse { --ink: #11a37c }
.bream { --ink: #dd9c0b }

/* On a phone the conditions come straight after the toolbar, and the rest follows the diver. */
:global(.phone) { --condition-line: 18px; --condition-gap: 2px; --closed-conditions-padding: 4px }
:global(.phone) .slate { display: contents }
:global(.phone) .slate > * { padding: 7px 12px; border-radius: 14px; background: var(--paper) }
:global(.phone) .slate > :not(.conditions) { order: 2 }

:global(.phone) h2 { font-size: 1.3rem }
:global(.phone) h3 { padding: 0; border: none }

:global(.phone) .conditions { gap: var(--condition-gap) }
:global(.phone) .condition { gap: 8px; font-size: 0.85rem; line-height: var(--condition-line) }
:global(.phone) .condition small { font-size: 0.8rem; line-height: inherit }
:global(.phone) .box { width: 18px; height: 18px; border-radius: 5px }

:global(.upright-phone) .condition div {
  display: flex;
  flex: 1;
  flex-wrap: wrap;
  justify-content: space-between;
  gap: 0 8px;
}

:global(.short-phone) .conditions, :global(.narrow-phone) .conditions {
  padding: var(--closed-conditions-padding) 8px;
}

/* The longest list of head counts still fits on one line. */
:global(.narrow-phone) .condition small { font-size: 0.74rem }

/* For water.css, the conditions take a base height and then so much for each. The base allows for
   the lines that their longest words wrap onto, so that the water never moves during play. */
:global(.upright-phone) {
  --wrapped-lines: 1;
  --condition-height: calc(var(--condition-line) + var(--condition-gap));
  --conditions-base: calc(
    2 * var(--closed-conditions-padding) - var(--condition-gap)
      + var(--wrapped-lines) * var(--condition-line)
  );
}

:global(.narrow-phone) { --wrapped-lines: 2 }

@media (min-width: 575px) {
  :global(.upright-phone) { --wrapped-lines: 0 }
}
