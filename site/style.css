@import "stet/look";

@palette { color: #58d0f0; gray: cool }

:root {
  --snapper: #ff6b61;
  --wrasse: #45e0b4;
  --bream: #ffcb47;
  --deep: #051729;
  --panel: #0b2740;
  --foam: #e4f9ff;
  --mist: #a3c6da;
  --alarm: #ff8fb8;
  --radius: 12px;
  --font-size: 16px;
  --font-heading: "Iowan Old Style", "Palatino Linotype", Palatino, Georgia, serif;
}

/* These turn the grays of the dialogs, fields and buttons to the blue of the page. */
.dark {
  --background: var(--deep);
  --card: #071e33;
  --popover: var(--panel);
  --secondary: #17456b;
  --muted: #123a5b;
  --accent: #1b527e;
  --border: #24506f;
  --muted-foreground: var(--mist);
}

.pearl {
  aspect-ratio: 1;
  border-radius: 50%;
  background: radial-gradient(circle at 35% 30%, white 15%, #f6dff0 50%, #a99bcb);
  box-shadow: 0 0 0 1px var(--deep), 0 0 8px #ffffff80;
}

/* The question may quote a school's name, which needn't have a space in it. */
.confirm { overflow-wrap: anywhere }
