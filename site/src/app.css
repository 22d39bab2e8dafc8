/* The water is as large as it can be while the header and the toolbar still fit in the window. */
main {
  display: grid;
  grid-template-columns: minmax(0, max(560px, (100dvh - 160px) * 1000 / 660)) 290px;
  place-content: start center;
  gap: 14px 22px;
  min-height: 100dvh;
  padding: 28px 22px 12px;
  outline: none;
  background: radial-gradient(120% 70% at 40% 0, #0b3352, transparent) var(--deep);
  color: var(--foam);
}

header {
  display: flex;
  grid-column: 1 / -1;
  align-items: center;
  gap: 8px;
  container-type: inline-size;
}

h1 { margin: 0 auto 0 0; font-size: 1.9rem; white-space: nowrap }
h1 em { color: var(--mist); font-weight: 400 }

.play, aside { display: grid; align-content: start; gap: 12px }

@media (max-width: 860px) {
  main {
    --top-margin: 6px;
    --side-margin: 12px;
    --header-row-gap: 4px;
    --closed-gap: 4px;
    --closed-toolbar-gap: 2px;
    grid-template-columns: minmax(0, 1fr);
    gap: 8px;
    padding: var(--top-margin) var(--side-margin) 20px;
  }

  header { flex-wrap: wrap; order: -2; gap: var(--header-row-gap) 1px }
  h1 { font-size: clamp(1rem, 4.8vw, 1.9rem) }
  aside { display: contents }
  .play { gap: 6px }
}

/* What water.css leaves for the rest of an upright phone's page, besides the toolbar. The usual
   allowance is for the header and the three longest conditions, with open gaps and a little to
   spare. The tight one is for the header and the closed gaps, and leaves out the conditions. */
.upright-phone {
  --header-height: calc(
    var(--top-margin) + var(--header-button-height) + var(--header-row-gap) + var(--rounds-height)
  );
  --usual-surround: 200px;
  --tight-surround: calc(var(--header-height) + 2 * var(--closed-gap) + var(--closed-toolbar-gap));
}

/* The title takes two lines if it must, so that the buttons beside it never need a second row. */
.upright-phone h1 { flex: 1 1 0; min-width: 0; line-height: 1; white-space: normal }

@media (max-width: 389px) {
  .upright-phone h1 { font-size: 4.6vw }
  .upright-phone header > .icon { min-width: 0; width: 34px }
}

.short-phone, .narrow-phone { gap: var(--closed-gap) }
.short-phone .play, .narrow-phone .play { gap: var(--closed-toolbar-gap) }

/* A phone that's held sideways has the water on the left, and all the rest beside it. */
.sideways-phone {
  grid-template-columns: minmax(0, calc((100svh - 52px) * 1000 / 660)) minmax(276px, 1fr);
  gap: 6px 10px;
  padding: 6px 12px;
}

.sideways-phone header { flex-wrap: nowrap; order: -2; gap: 2px }
.sideways-phone h1 { width: 3.8em; font-size: 0.95rem; line-height: 1.1; white-space: normal }
.sideways-phone .play, .sideways-phone aside { display: contents }

/* A touch screen would make the ? button taller than the rest, and push the puzzle off a phone. */
.phone header > .icon { min-height: 0; max-height: var(--header-button-height) }
