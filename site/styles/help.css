/* The rules, in the panel and in their dialog, and the question that Start over asks. */

.primer { display: flex; align-items: center; gap: 0.9rem }
.primer p { margin: 0; color: var(--mist) }
.primer b { color: #fff }
.primer .by-bird { color: #ff9d5c }
.diagram { flex: none; width: 6rem; border-radius: 6px; box-shadow: 0 0 0 1px var(--rule); stroke-linecap: round }

dialog { border-color: var(--rule); background: var(--panel); color: var(--cream) }
dialog.help { width: 38rem }
dialog h2,
.help h3 { font-family: var(--font-heading); font-weight: 400; outline: none }
dialog h2 { font-size: 1.6rem }
.help h3 { font-size: 1.15rem }
.help p { color: inherit }
.help .sample { display: inline; width: 1.65em; margin-inline-start: 0.2em; vertical-align: middle }
.help li + li { margin-top: 0.4rem }
.help ul { padding-inline-start: 1.1rem }

@media (max-width: 56rem) {
  .help-button { margin-inline-start: auto }
  .help-button span { display: none }
}
