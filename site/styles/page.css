/* The page's colors and its frame. */

:root {
  --font-heading: "Iowan Old Style", "Palatino Linotype", Palatino, Georgia, "Liberation Serif", serif;
  --night: #081521;
  --panel: #0f2233;
  --rule: #24405a;
  --cream: #f6efdf;
  --mist: #a3b8c9;
  --graphite: #d5dbe0;
  --gold: #f0c36d;
  --cross: #ffd9d0;
  --home: #8ce0b0;
  --alarm: #ff7078;
}

html,
body {
  background: var(--night);
}

.page {
  max-width: 88rem;
  margin: 0 auto;
  padding: 0 1.5rem 1rem;
  background: none;
  color: var(--cream);
}

.masthead {
  display: flex;
  flex-wrap: wrap;
  align-items: center;
  gap: 0.5rem 1rem;
  padding: 1rem 0 0.75rem;
}

.masthead h1 {
  margin: 0;
  font-size: 1.6rem;
  font-style: italic;
  font-weight: 400;
  letter-spacing: 0;
}

.seas {
  display: flex;
  flex-wrap: wrap;
  gap: 0.15rem;
  margin-inline-start: auto;
}

/* A count goes under its sea's name, so that finishing a chart doesn't push the page about. */
.seas a {
  display: grid;
  flex: none;
  place-content: center;
  justify-items: center;
  min-height: 2.1rem;
  padding: 0 0.7rem;
  line-height: 1.1;
  border-radius: 1rem;
  outline-offset: -2px;
  color: var(--mist);
  text-decoration: none;
}

.seas a:hover { color: var(--cream) }
.seas a[aria-current] { background: var(--panel); color: var(--gold) }
.seas .count { display: flex; align-items: center; gap: 0.1rem; color: var(--home); font-size: 0.75rem }

main {
  display: grid;
  grid-template-columns: minmax(0, 1fr) 25rem;
  align-items: start;
  gap: 1.75rem;
}

.page :is(button, .button):not(.plain, .ghost, .primary, .danger) { background: #1d3d58 }
.page :is(button, .button):not(.plain, .ghost, .primary, .danger, :disabled):hover { background: #29506f }

@media (max-width: 56rem) {
  .page { padding: 0 0.6rem 1.5rem }
  .masthead { gap: 0.25rem; padding: 0.5rem 0 0.25rem }
  .masthead h1 { font-size: 1.35rem }
  .seas { order: 1; display: grid; grid-template-columns: repeat(3, 1fr); width: 100% }
  .seas a { padding: 0 }
  main { grid-template-columns: minmax(0, 1fr); gap: 0.75rem }
}
