.roster { display: grid; grid-template-columns: 1fr 1fr; gap: 0 0.25rem; margin-inline: -0.35rem }

h3 { grid-column: 1 / -1; margin: 0 0.35rem 0.15rem; font-size: 1.1rem; font-style: italic }

button {
  display: grid;
  grid-template-columns: 3.3rem 1fr auto;
  align-items: center;
  gap: 0.3rem;
  min-height: 1.5rem;
  padding: 0 0.35rem;
  border-radius: 6px;
  font-size: 0.78rem;
  font-variant-numeric: tabular-nums;
}

button:hover, button[aria-pressed="true"] { background: var(--linen) }

.length {
  height: 0.55rem;
  border-bottom: 2px solid;
  clip-path: polygon(0 0, 100% 0, calc(100% - 4px) 50%, 100% 100%, 0 100%);
}
