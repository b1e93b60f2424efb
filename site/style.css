@import "stet/look";

@palette { color: #ff9db0; gray: cool }

/* The exhibit is in the deep sea, so it's dark whatever the device prefers. */
:root, .dark {
  color-scheme: dark;
  --font-heading: "Iowan Old Style", "Palatino Linotype", Palatino, Georgia, serif;
  --abyss: #050d18;
  --surface: #0c1a2b;
  --line: #21384f;
  --faint: #9db2c6;
  --flesh: #ff9db0;
  --bone: #f3efe2;
  --band: #b6f065;
  --ghost: #6fe3f5;
  --sponge: #ffd257;
  --refused: #ff4d3d;

  /* Stet's look turns light for printing, so these keep a light value too. */
  --background: light-dark(white, #050d18);
  --muted: light-dark(#f4f5f7, #17293d);
  --secondary: var(--muted);
  --accent: var(--muted);
  --border: var(--line);
}

@media (min-width: 1600px) and (min-height: 900px) {
  html { font-size: 120% }
}
