/* The tank grows with the window, until it would push its figures off the bottom. */
main {
  display: grid;
  grid-template-columns: minmax(0, max(40rem, (100dvh - 16rem) / 0.6)) 21rem;
  justify-content: center;
  gap: 0.75rem 1rem;
  padding: 0.9rem 1.25rem;
}

header { grid-column: 1 / -1; display: flex; flex-wrap: wrap; align-items: baseline; gap: 0.1rem 1.25rem }
h1 { font-size: 1.9rem; font-weight: 500; color: #ffd9df }
header p { color: var(--faint) }

.stage, aside { border: 1px solid var(--line); border-radius: 14px; background: var(--surface) }
.stage { position: relative; align-self: start; overflow: hidden }
aside { display: flex; flex-direction: column; gap: 0.6rem; padding: 0.9rem 1.1rem }

@media (max-width: 1000px) {
  main { grid-template-columns: minmax(0, 1fr) }
}

@media (max-width: 640px) {
  main { padding-inline: 0 }
  header { padding-inline: 1rem }
  .stage, aside { border-inline: 0; border-radius: 0 }
}
