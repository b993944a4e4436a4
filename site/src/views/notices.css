/* They float on the grass. If they took up room, the green would move in the middle of a drag. */
.notices {
  z-index: 1;
  grid-area: stage;
  place-self: end start;
  display: grid;
  justify-items: start;
  gap: 0.4rem;
  margin: 0 1.25rem 0.75rem;
  pointer-events: none;
}

.notice {
  display: flex;
  align-items: center;
  gap: 0.75rem;
  margin: 0;
  padding: 0.3rem 0.75rem;
  border-radius: var(--radius);
  background: var(--paper);
  font-size: 0.875rem;
}

.notice button { margin-inline-end: -0.45rem; pointer-events: auto }

@media (max-width: 56rem) {
  .notices { margin: 0 0.75rem 0.4rem }
}
