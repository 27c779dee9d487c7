/* The birds, on the chart and beside it. Each has a color, like the flag on a real godwit's leg. */

.bird-0 { --flag: #ff9d5c }
.bird-1 { --flag: #8ce99a }
.bird-2 { --flag: #ff9bd2 }
.bird-3 { --flag: #ffe566 }
.bird-4 { --flag: #66e0ff }
.bird-5 { --flag: #c3a6ff }
.bird-6 { --flag: #f4f1ea }
.bird-7 { --flag: #b9d932 }
.bird-8 { --flag: #2fd3b5 }
.bird-9 { --flag: #7ea8ff }
.bird-10 { --flag: #d2a679 }
.bird-11 { --flag: #e879f9 }

.tracks { stroke-linecap: round; stroke-linejoin: round }
.hop { fill: none; stroke: var(--flag); stroke-width: 3; stroke-dasharray: 0.1 8; opacity: 0.6 }
.followed .hop { stroke-width: 5.5; stroke-dasharray: none; opacity: 1 }
.leg.astray .hop { stroke: var(--alarm) }
.stray { fill: none; stroke: var(--alarm); stroke-width: 4; stroke-dasharray: 5 10; opacity: 0.5 }
.followed .stray { opacity: 1 }

.ring { fill: color-mix(in srgb, var(--flag) 14%, transparent); stroke: var(--flag); stroke-width: 3.5 }
.waiting .godwit { stroke: var(--night); stroke-width: 4; paint-order: stroke }
.waiting.later { opacity: 0.5 }

.pin-face { fill: var(--flag); scale: 0.85; transition: scale 0.15s }
.pin-face > :first-child { stroke: var(--night); stroke-width: 2.5 }
.pin.followed .pin-face { scale: 1.2 }
.pin .godwit { fill: var(--night) }
.pin text { fill: var(--night); font-size: 20px; font-weight: 700; text-anchor: middle }

@media (max-width: 36rem) {
  .pin-face { scale: 1.15 }
  .pin.followed .pin-face { scale: 1.55 }
}

.flock {
  display: grid;
  grid-template-columns: repeat(auto-fit, minmax(5.6rem, 1fr));
  gap: 0.3rem;
}

.flock button {
  display: flex;
  align-items: center;
  gap: 0.25rem;
  padding: 0.3rem;
  font-size: 0.8125rem;
  border-radius: 8px;
  background: var(--panel);
}

.flock button[aria-pressed="true"] { box-shadow: inset 0 0 0 1.5px var(--flag) }
.flock span { flex: 1; text-align: start }
.portrait { flex: none; width: 1.4rem; height: 1.4rem }
.flock :is(.home, .astray) { flex: none; width: 0.8rem; stroke-width: 3.5 }
.flock .home,
.flight-log .home small { color: var(--home) }
.flock .astray,
.flight-log .astray small { color: var(--alarm) }

.flight-log h3 { color: var(--flag) }
.flight-log ol { margin: 0.3rem 0 0; padding: 0; list-style: none }

.flight-log li {
  display: grid;
  grid-template-columns: 3.2rem 1fr;
  margin: 0;
  padding: 0.25rem 0;
  border-top: 1px solid var(--panel);
}

.flight-log b { color: var(--mist); font-weight: 400 }
.flight-log small { grid-column: 2; color: var(--mist) }

.migration { will-change: transform }
.wake { fill: none; stroke: var(--flag); stroke-width: 4; stroke-linecap: round; stroke-dasharray: 0.1 11 }
.followed .wake { stroke-width: 6 }
.migrant .godwit { stroke: var(--night); stroke-width: 3; paint-order: stroke }

@media (prefers-reduced-motion: reduce) {
  .pin-face { transition: none }
}
