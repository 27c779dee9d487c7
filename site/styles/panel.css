/* Everything beside the chart. */

.panel {
  display: flex;
  flex-direction: column;
  gap: 0.8rem;
  padding-top: 1rem;
}

.panel h2,
.panel h3 {
  margin: 0;
  font-family: var(--font-heading);
  font-weight: 400;
  letter-spacing: 0;
}

.panel h2 { font-size: 1.5rem }
.panel h3 { font-size: 1.15rem }
.panel p { margin: 0; color: var(--mist) }

.heading {
  display: grid;
  grid-template-columns: 1fr auto;
  align-items: center;
  gap: 0.2rem 0.5rem;
}

.heading progress { width: 100%; height: 4px }
.tally { color: var(--mist); font-variant-numeric: tabular-nums; text-align: end }

.stepper { display: flex; align-items: center; justify-content: end; gap: 0.15rem }
.stepper a { display: grid; place-items: center; padding: 0.45rem; border-radius: 6px; color: var(--gold) }
.stepper a:hover { background: var(--panel) }

.season { grid-column: 1 / -1; font: italic 0.95rem/1.3 var(--font-heading) }

.helm {
  display: flex;
  align-items: center;
  gap: 1rem;
  padding: 0.75rem;
  border-radius: 12px;
  background: var(--panel);
}

.square-note { display: grid; gap: 0.2rem }
.square-note .prompt { color: var(--gold) }
.square-note :is(.pinned p, .crossed-off, .line-report) { color: var(--cream) }
.square-note > :empty { display: none }

.tools {
  display: flex;
  flex-wrap: wrap;
  justify-content: space-between;
  gap: 0.15rem;
}

.tools button { gap: 0.25rem; padding-inline: 0.5rem; font-size: 0.875rem }

.hint {
  display: flex;
  align-items: center;
  justify-content: space-between;
  gap: 0.75rem;
  margin-top: 0.6rem;
  padding: 0.6rem 0.75rem;
  scroll-margin-bottom: 0.3rem;
  border: 1px dashed var(--gold);
  border-radius: 10px;
}

.hint p { color: var(--cream) }
.hint button { flex: none }

.finished {
  display: grid;
  align-content: center;
  gap: 0.6rem;
  min-height: 11.5rem;
  padding: 1rem 1.25rem;
  border-radius: 12px;
  background: linear-gradient(135deg, #14506a, #2c3472);
}

.finished h3 { color: var(--gold); font-size: 1.4rem; font-style: italic }
.finished p { color: var(--cream) }

/* On a phone, the rose and the log share the room under the chart, so that all three fit on the
   screen. The note goes below them, where its length can't push one off. */
@media (max-width: 56rem) {
  .panel {
    display: grid;
    grid-template:
      "finished finished"
      "pencil pencil"
      "rose log"
      "tools log" 1fr
      "hint hint"
      "note note"
      "primer primer"
      "flock flock"
      "heading heading"
      / 10rem minmax(0, 1fr);
    align-items: start;
    gap: 0 0.75rem;
    padding-top: 0;
  }

  .actions,
  .helm { display: contents }

  .finished { grid-area: finished; margin-bottom: 0.6rem }
  .rose { grid-area: rose; margin-bottom: 0.4rem; background: var(--panel) }
  .pencil-case { grid-area: pencil }
  .hint-place { grid-area: hint }

  /* Hint and Fill in share a row. The other three fit in a second, without their icons. */
  .tools { grid-area: tools }
  .tools button { flex: 45%; padding-inline: 0.2rem; font-size: 0.8125rem }
  .tools .ghost { flex: auto }
  .tools .ghost svg { display: none }

  .square-note {
    grid-area: note;
    align-content: start;
    min-height: 7.5rem;
    margin-top: 0.6rem;
    padding: 0.6rem 0.75rem;
    border-radius: 12px;
    background: var(--panel);
    font-size: 0.875rem;
  }

  /* Its position lifts it out of the chart's shadow. */
  .flight-log { position: relative; grid-area: log; font-size: 0.875rem; line-height: 1.3 }
  .flight-log h3 { font-size: 1.05rem }
  .flight-log li { grid-template-columns: 2.8rem 1fr }
  .flight-log small { grid-column: 1 / -1 }

  .panel > :is(.primer, .flock, .heading) { margin-top: 0.8rem }
  .panel > .primer { grid-area: primer }
  .flock { grid-area: flock }
  .heading { grid-area: heading }
}
