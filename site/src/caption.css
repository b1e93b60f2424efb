.caption {
  position: absolute;
  inset: 0.7rem 1rem auto;
  width: fit-content;
  margin: 0 auto;
  padding: 0.35rem 1rem;
  border: 1px solid transparent;
  border-radius: 1.2rem;
  background: #050d1888;
  font-size: 0.95rem;
  text-align: center;
  pointer-events: none;
}

.caught { color: var(--sponge) }
.caption.refused { border-color: var(--refused); background: #4a0f0fe6 }

/* A small tank has no room for it, so it goes underneath, at a height that doesn't change. */
@media (max-width: 640px) {
  .caption {
    position: static;
    align-content: center;
    width: auto;
    min-height: 3.4rem;
    border-radius: 0;
    font-size: 0.85rem;
  }
}
