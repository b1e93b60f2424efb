.figures {
  display: flex;
  flex-wrap: wrap;
  gap: 0.4rem 1rem;
  padding: 0.7rem 1rem;
  border-top: 1px solid var(--line);
}

dl {
  flex: 3 1 25rem;
  display: grid;
  grid-template-columns: repeat(3, 1fr) minmax(7.6rem, 1fr);
  gap: 0.4rem;
  margin: 0;
}

dl > div { display: block; grid-column: auto; min-height: 4.6rem }

/* There's always room for the button, so its coming can't move a slider from under a finger. */
dl > .shutting { min-height: 6.4rem; border-radius: 6px }
.shutting:focus-visible { outline: 2px solid var(--flesh); outline-offset: 4px }
.cure { margin-top: 0.25rem }

dt, figcaption { margin: 0; color: var(--faint); font-size: 0.8rem }
dd { margin: 0; white-space: nowrap }
.amount { font: 1.6rem/1.3 var(--font-heading) }
.note { color: var(--faint); font-size: 0.75rem }
.reason { color: var(--sponge); font-size: 0.75rem }
.gain { color: var(--ghost); font-size: 0.75rem }

figure { flex: 1 1 10rem; max-width: 16rem; margin: 0 }
svg { display: block; width: 100%; margin-top: 0.3rem; overflow: visible; fill: none }
.axes { stroke: #3d5873 }
.usual { stroke: var(--faint); stroke-dasharray: 3 3 }
.speed { stroke: var(--ghost); stroke-width: 2 }

@media (max-width: 640px) {
  .amount { font-size: 1.3rem }
  figure { max-width: none }
}

@media (max-width: 440px) {
  dl { grid-template-columns: 1fr 1fr }
}
