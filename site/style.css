@import "stet/look";

@palette { color: #58d0f0; gray: cool }

:root {
  --snapper: #ff6b61;
  --wrasse: #45e0b4;
  --bream: #ffcb47;
  --deep: #051729;
  --panel: #0b2740;
  --foam: #e4f9ff;
  --mist: #a3c6da;
  --alarm: #ff8fb8;
  --radius: 12px;
  --font-size: 16px;
  --font-heading: "Iowan Old Style", "Palatino Linotype", Palatino, Georgia, serif;
}

/* A phone shows the latest notice alone, in a strip that's under half as tall as the header. So
   it has room over the header, or else below the conditions once the page has scrolled that far.
   #notices has Stet's own, such as for full storage. */
@media (max-width: 600px) and (orientation: portrait),
  (max-width: 960px) and (max-height: 500px) and (orientation: landscape) {
  .toasts, #notices {
    --toasts-inset: 0 0 auto;
    --strip: 34px;
    inset: var(--toasts-inset);
    width: auto;
    max-width: none;
    margin: 0;
    padding: 0;
    border-radius: 0;
    pointer-events: none;
  }

  .scrolled .toasts, .scrolled ~ #notices { --toasts-inset: auto 0 0 }
  .toast:not(:first-child), #notices p:not(:last-child) { display: none }
  main:has(.toast) ~ #notices { display: none }

  .toast, #notices p {
    width: auto;
    max-width: none;
    min-height: var(--strip);
    margin: 0;
    padding: 0 4px 0 12px;
    border: none;
    border-radius: 0;
    background: var(--foam);
    color: var(--deep);
    font-size: 13px;
    line-height: 15px;
    animation: none;
    pointer-events: none;
  }

  .toast button, #notices button {
    height: var(--strip);
    min-height: 0;
    padding-block: 0;
    color: inherit;
    pointer-events: auto;
  }
}

@media (max-width: 960px) and (max-height: 500px) and (orientation: landscape) {
  .toasts, #notices { --strip: 23px }
}

/* These turn the grays of the dialogs, fields and buttons to the blue of the page. */
.dark {
  --background: var(--deep);
  --card: #071e33;
  --popover: var(--panel);
  --secondary: #17456b;
  --muted: #123a5b;
  --accent: #1b527e;
  --border: #24506f;
  --muted-foreground: var(--mist);
}

.pearl {
  aspect-ratio: 1;
  border-radius: 50%;
  background: radial-gradient(circle at 35% 30%, white 15%, #f6dff0 50%, #a99bcb);
  box-shadow: 0 0 0 1px var(--deep), 0 0 8px #ffffff80;
}

/* The question may quote a school's name, which needn't have a space in it. */
.confirm { overflow-wrap: anywhere }
