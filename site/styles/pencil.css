/* The tools for thinking with. The rose's setting is over the rose. */

/* Its position lifts it out of the chart's shadow. */
.pencil-case {
  position: relative;
  display: grid;
  grid-template-columns: 10rem minmax(0, 1fr);
  gap: 0.75rem;
  font-size: 0.8125rem;
}

.pencil-case p { margin-bottom: 0.15rem; line-height: 1.2 }
.pencil-case .choices { display: flex }

.pencil-case button {
  flex: auto;
  justify-content: center;
  min-height: 2.35rem;
  padding: 0 0.2rem;
  font-size: inherit;
  text-align: center;
  white-space: nowrap;
}

.rose-setting .choices { border-radius: 8px; background: var(--panel); box-shadow: inset 0 0 0 1px var(--rule) }
.rose-setting button { border-radius: 8px; color: var(--mist) }
.rose-setting button[aria-pressed="true"] { background: var(--cream); color: var(--night); font-weight: 600 }

.line-tools .choices { gap: 0.25rem }
.line-tools.open p { color: var(--cream); font-weight: 600 }
.line-tools.open button { border: 1px dashed var(--graphite) }

@media (max-width: 56rem) {
  .pencil-case { margin: -0.35rem 0 0.25rem }
}
