h2 { margin-bottom: 0.4rem; font-size: 1.2rem; font-weight: 500 }
label + h2 { margin-top: 0.5rem }
small { margin-inline-start: 0.4rem; color: var(--faint); font: 0.8rem var(--font-sans) }

label {
  display: grid;
  grid-template-columns: 6.5rem 1fr 4.3rem;
  align-content: center;
  align-items: center;
  gap: 0.4rem;
  min-height: 2rem;
  margin-inline: -0.5rem;
  padding-inline: 0.5rem;
  border-radius: 8px;
}

label :global(input) { grid-column: auto; width: 100%; min-width: 0 }
.length, .tuning { color: var(--faint); font-variant-numeric: tabular-nums; text-align: end }
.pointed { background: #ffffff12 }
.refused { background: #4a0f0f; box-shadow: inset 0 0 0 1px var(--refused) }
