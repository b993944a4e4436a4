/* It floats on the sky, below the title. */
.leading {
  z-index: 1;
  grid-area: stage;
  place-self: start;
  display: grid;
  justify-items: start;
  gap: 0.5rem;
  width: 15.5rem;
  margin: 4rem 0 0 1.25rem;
  pointer-events: none;
}

.segmented { background: light-dark(#ffffff70, #00000040); pointer-events: auto }
.segmented button { color: var(--on-sky) }
.advice { color: var(--on-sky); font-size: 0.875rem; line-height: 1.4 }
.is-urgent { font-weight: 700 }

@media (max-width: 56rem) {
  .leading { grid-area: leading; width: 100%; margin: 0; padding: 0.75rem 0.75rem 0 }
  .segmented { width: 100%; background: var(--muted) }
  .segmented button { flex: 1 }
}
