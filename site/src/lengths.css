h2 { margin-bottom: 0.4rem; font-size: 1.2rem; font-weight: 500 }

label {
  display: grid;
  grid-template-columns: 5.4rem 1fr 3.6rem;
  align-content: center;
  align-items: center;
  gap: 0.4rem;
  min-height: 2.05rem;
  margin-inline: -0.5rem;
  padding-inline: 0.5rem;
  border-radius: 8px;
}

input { grid-column: auto; width: 100%; min-width: 0 }
.length { color: var(--faint); font-variant-numeric: tabular-nums; text-align: end }
.pointed { background: #ffffff12 }
.refused { background: #4a0f0f; box-shadow: inset 0 0 0 1px var(--refused) }
