@import "stet/look";

@palette { color: #2f7a4a; gray: warm }

:root {
  --font-heading: "Iowan Old Style", "Palatino Linotype", Palatino, Georgia, serif;
  --radius: 10px;
  --paper: light-dark(#fdf9ee, #1e1b19);
  --linen: light-dark(#efe5cd, #38332e);
  --on-sky: light-dark(#1d3b45, #fdf3d6);
}

body { background: var(--paper) }

main {
  display: grid;
  grid-template:
    "planner stage inspector" minmax(0, 1fr)
    "planner controls inspector" auto / 20.5rem minmax(0, 1fr) 21rem;
  height: 100dvh;
  min-height: 36rem;
}

/* The title floats on the sky. */
main > header {
  z-index: 1;
  grid-area: stage;
  display: flex;
  align-self: start;
  align-items: center;
  gap: 0.25rem;
  padding: 0.9rem 1.25rem;
  color: var(--on-sky);
  pointer-events: none;
}

main > header > :not(h1) { pointer-events: auto }
main > header > button { color: inherit }
main > header > button:not(:hover) { background: none }

h2, h3 { font-family: var(--font-heading) }
h1 { margin: 0 auto 0 0; font-size: clamp(1.25rem, 2.4vw, 1.9rem); font-style: italic }

/* With no room beside the green, the plan goes below it, and its heading just shows. */
@media (max-width: 78rem) {
  main {
    grid-template:
      "stage inspector" max(27rem, 100dvh - 12.5rem)
      "controls inspector" auto
      "planner planner" auto / minmax(0, 1fr) 21rem;
    height: auto;
  }
}

@media (max-width: 56rem) {
  main {
    grid-template: "stage" min(100vw, 80dvh) "leading" auto "controls" auto "planner" auto "inspector" auto / minmax(0, 1fr);
  }

  main > header { padding: 0.4rem 0.75rem }
}

/* The sheet of calls is printed alone, on white. */
@media print {
  :root:has(.calls), body:has(.calls) { color-scheme: light; background: white }
  body:has(.calls) :not(.calls, .calls *, :has(.calls)) { display: none }
}
