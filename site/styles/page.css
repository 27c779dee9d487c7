/* The page's colors and its frame. */

:root {
  --font-heading: "Iowan Old Style", "Palatino Linotype", Palatino, Georgia, "Liberation Serif", serif;
  --night: #081521;
  --panel: #0f2233;
  --rule: #24405a;
  --cream: #f6efdf;
  --mist: #a3b8c9;
  --gold: #f0c36d;
  --calm: #8ce0b0;
  --alarm: #ff7078;
}

html,
body {
  background: var(--night);
}

.page {
  max-width: 88rem;
  margin: 0 auto;
  padding: 0 1.5rem 1rem;
  background: none;
  color: var(--cream);
}

.masthead {
  display: flex;
  flex-wrap: wrap;
  align-items: center;
  gap: 0.5rem 1.5rem;
  padding: 0.9rem 0;
}

.masthead h1 {
  font-size: 1.6rem;
  font-style: italic;
  font-weight: 400;
  letter-spacing: 0;
}

.seas {
  display: flex;
  gap: 0.15rem;
  margin-inline-start: auto;
  overflow-x: auto;
}

.seas a {
  display: flex;
  flex: none;
  align-items: center;
  gap: 0.3rem;
  padding: 0.4rem 0.7rem;
  border-radius: 1rem;
  outline-offset: -2px;
  color: var(--mist);
  text-decoration: none;
}

.seas a:hover { color: var(--cream) }
.seas a[aria-current] { background: var(--panel); color: var(--gold) }
.seas .done { color: var(--calm) }

main {
  display: grid;
  grid-template-columns: minmax(0, 1fr) 25rem;
  align-items: start;
  gap: 1.75rem;
}

@media (max-width: 56rem) {
  .page { padding: 0 0.6rem 1.5rem }
  .masthead { gap: 0.25rem; padding: 0.5rem 0 0.25rem }
  .masthead h1 { font-size: 1.35rem }
  .seas { order: 1; width: 100% }
  main { grid-template-columns: minmax(0, 1fr); gap: 0.75rem }
}
