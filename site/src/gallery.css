.gallery { display: grid; grid-template-columns: repeat(auto-fit, minmax(8rem, 1fr)); gap: 0.5rem }

button {
  display: grid;
  justify-items: center;
  justify-content: stretch;
  gap: 0;
  padding: 0.4rem;
  border: 1px solid var(--line);
  border-radius: 10px;
}

button:hover { background: var(--muted) }
button[aria-pressed="true"] { border-color: var(--flesh); background: #ff9db014 }
small { color: var(--faint) }
svg { width: 100%; height: 4.9rem }
polyline { fill: none; stroke: var(--bone); stroke-width: 17; stroke-linecap: round }
.ghost-line { stroke: var(--ghost); stroke-width: 10; opacity: 0.8 }
