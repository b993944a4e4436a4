@media screen {
  .calls { width: 52rem }
}

header { display: flex; flex-wrap: wrap; align-items: center; gap: 0.25rem 0.6rem }

/* On a phone, the title wraps and the buttons stay together. */
.heading { flex-wrap: nowrap }
.heading button { flex: none }

h2 { margin: 0 auto 0 0; font-size: 1.5rem; font-style: italic }
h3 { margin: 0; font-size: 1.25rem }
p, dl, dt, dd { margin: 0; color: inherit }

.overview { display: flex; flex-wrap: wrap; align-items: start; justify-content: space-between; gap: 1rem }
.overview > div { flex: 1 1 16rem }
.overview ol { margin: 0.5rem 0 0; padding-inline-start: 2rem }
.overview li { margin: 0 }
.sleeve { max-width: 100% }

article { padding: 0.6rem 0.85rem; border: 1px solid var(--border); border-radius: var(--radius) }
.swatch { width: 2.2rem }

/* In columns, even a card with 39 parts fits on a page. */
dl.is-long { columns: 12.25rem; column-rule: 1px solid var(--border) }
dl > div { padding-top: 0.35rem; break-inside: avoid }
dt { font-size: 0.8125rem; font-weight: 700 }
.call { white-space: nowrap }

/* The look lets an open dialog run on over the pages. */
@media print {
  .calls { padding: 0; border-radius: 0; color-scheme: light; color: black; background: white }
  button { display: none }
  article { border-color: var(--muted-foreground); break-inside: avoid }
}
