/* The tank grows with the window, until it would push its figures off the bottom. */
main {
  display: grid;
  grid-template-columns: minmax(0, max(40rem, (100dvh - 17.8rem) / 0.6)) 22.8rem;
  justify-content: center;
  gap: 0.75rem 1rem;
  padding: 0.9rem 1.25rem;
}

header { grid-column: 1 / -1; display: flex; align-items: start }
hgroup { display: flex; flex-wrap: wrap; align-items: baseline; gap: 0 1.25rem }
h1 { margin: 0; font-size: clamp(1.35rem, 5vw, 1.9rem); font-weight: 500; color: #ffd9df }
header p { margin: 0; color: var(--faint) }

.stage, aside { border: 1px solid var(--line); border-radius: 14px; background: var(--surface) }
.stage { align-self: start; overflow: hidden }
.glass { position: relative; max-width: calc(100dvh / 0.7); margin-inline: auto }
aside { display: flex; flex-direction: column; gap: 0.3rem; padding: 0.9rem 1.1rem }

@media (max-width: 1000px) {
  main { grid-template-columns: minmax(0, 1fr) }
  aside { display: grid; grid-template-columns: repeat(auto-fit, minmax(17rem, 1fr)); gap: 0.5rem 2rem }
}

/* On a phone, the tank stays in sight while the sliders scroll under it. */
@media (max-width: 640px) and (orientation: portrait) {
  main { display: block; padding: 0 }
  header { padding: 0.7rem 0.2rem 0.7rem 1rem }
  .stage { display: contents }
  .glass { position: sticky; top: 0; z-index: 2; background: var(--surface) }
  aside { border-inline: 0; border-radius: 0 }
}
