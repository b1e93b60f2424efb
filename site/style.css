@import "stet/look";

@palette { color: #ff9db0; gray: cool }

/* The exhibit is in the deep sea, so it's dark whatever the device prefers. */
:root, .dark {
  color-scheme: dark;
  --font-heading: "Iowan Old Style", "Palatino Linotype", Palatino, Georgia, serif;
  --abyss: #050d18;
  --surface: #0c1a2b;
  --line: #21384f;
  --faint: #9db2c6;
  --flesh: #ff9db0;
  --bone: #f3efe2;
  --band: #b6f065;
  --ghost: #6fe3f5;
  --sponge: #ffd257;
  --refused: #ff4d3d;
  --background: var(--abyss);
  --foreground: #f2f6fa;
  --muted-foreground: #9db2c6;
  --muted: #17293d;
  --secondary: var(--muted);
  --accent: var(--muted);
  --border: var(--line);
}

@media (min-width: 1600px) and (min-height: 900px) {
  html { font-size: 120% }
}
