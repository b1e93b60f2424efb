main { max-width: 68rem; margin: 0 auto; padding: 1rem 1.25rem }
header { display: flex; flex-wrap: wrap; align-items: baseline; gap: 0.1rem 1.25rem }
h1 { font-size: 1.9rem; font-weight: 500; color: #ffd9df }
header p { color: var(--faint) }
.stage { position: relative; overflow: hidden; border: 1px solid var(--line); border-radius: 14px }
