.controls {
  grid-area: controls;
  display: grid;
  grid-template-columns: minmax(25rem, 1fr) auto;
  gap: 0.7rem;
  padding: 0.85rem 1.25rem;
}

.line { display: flex; flex-wrap: wrap; align-items: center; justify-content: space-between; gap: 0.6rem }

.walks { justify-content: end }
.timeline { grid-column: 1 / -1 }
.timeline input { flex: 1; width: auto; min-width: 0 }
.timeline button, .walks button { min-width: 6.5rem }

.counts { display: flex; flex-wrap: wrap; gap: 0.5rem; font-size: 0.875rem }
.counts label { display: flex; align-items: center; gap: 0.4rem; font-weight: 400 }
.counts select { width: auto }
.counts input { margin: 0 0 0 0.3rem }

/* On a phone, the buttons that play the dance stay next to the picture. */
@media (max-width: 36rem) {
  .controls { grid-template-columns: minmax(0, 1fr); padding-inline: 0.75rem }
  .timeline { order: -2 }
  .walks { order: -1 }
  .timeline input { flex-basis: 100%; order: 1 }
  .timeline button, .walks button { flex: 1; min-width: 0 }
  .segmented { width: 100% }
  .segmented button { flex: auto; padding-inline: 0.4rem }
}
