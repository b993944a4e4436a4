aside {
  grid-area: inspector;
  display: flex;
  flex-direction: column;
  gap: 0.6rem;
  contain: size;
  padding: 1rem 1.1rem 0.85rem;
  border-left: 1px solid var(--border);
}

header { display: flex; align-items: baseline; justify-content: space-between }
h2 { margin: 0; font-size: 1.5rem; font-style: italic }
.tally { color: var(--muted-foreground); font-size: 0.875rem; font-variant-numeric: tabular-nums }

.look { display: flex; flex: 1; flex-direction: column; gap: 0.5rem; min-height: 0; margin: 0; padding: 0 }

@media (max-width: 56rem) {
  aside { height: 44rem; border-top: 1px solid var(--border); border-left: 0 }
}
