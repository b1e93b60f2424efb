.controls { display: flex; flex-wrap: wrap; align-items: center; gap: 0.6rem 0.7rem; padding: 0.6rem 0.8rem }
label { display: flex; align-items: center; gap: 0.6rem; color: var(--faint) }
label :global(input) { width: 5rem }
.end { gap: 0; margin-inline-start: auto }
