.planner {
  grid-area: planner;
  display: flex;
  flex-direction: column;
  gap: 0.6rem;
  min-height: 0;
  padding: 1rem 0.85rem 0.85rem;
  border-right: 1px solid var(--border);
}

.planner:focus { outline: none }

header { display: flex; flex-wrap: wrap; align-items: baseline; justify-content: space-between }
h2 { margin: 0; font-size: 1.5rem; font-style: italic }
p { margin: 0; font-size: 0.875rem }
.totals { color: var(--muted-foreground); font-variant-numeric: tabular-nums }

/* The padding leaves room for a focus ring. */
.scroller { min-height: 0; margin: -0.25rem; padding: 0.25rem; overflow-y: auto; scrollbar-width: thin }

/* A figure with a long name takes a line to itself. */
.fields { display: flex; flex: 1; flex-wrap: wrap; gap: 0.3rem; min-width: 0; font-size: 0.875rem }
.fields select { flex: auto; width: auto; field-sizing: content }
.fields div { display: flex; align-items: center; gap: 0.2rem; margin-inline-start: auto }
.fields input { width: 3.2rem; padding-inline: 0.4rem 0.2rem }
.unit { width: 2rem; color: var(--muted-foreground) }

/* A field is refused as it's left, so the room is kept, or a button would move as it's pressed. */
.refusal { flex: none; min-height: 2lh }

footer { display: grid; grid-template-columns: auto auto; gap: 0.6rem }

@media (max-width: 78rem) {
  .planner { padding-inline: max(0.75rem, 50% - 16rem); border-top: 1px solid var(--border); border-right: 0 }
  .scroller { max-height: 60dvh }
}
