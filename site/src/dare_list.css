ol { display: grid; gap: 0.15rem; margin: 0; padding: 0; list-style: none }
li { margin: 0 }

button {
  display: flex;
  align-items: center;
  justify-content: start;
  gap: 0.7rem;
  width: 100%;
  padding: 0.3rem 0.6rem;
  border: 1px solid transparent;
  border-radius: 10px;
}

button:hover { background: var(--muted) }
button[aria-pressed="true"] { border-color: var(--sponge); background: #ffd25710 }
small { display: block; color: var(--faint) }

.medal {
  display: grid;
  place-items: center;
  width: 1.8rem;
  height: 1.7rem;
  border: 1px dashed var(--faint);
  border-radius: 8px;
  color: var(--faint);
}

.won .medal { border: 0; background: var(--sponge); color: var(--abyss); rotate: -8deg }
