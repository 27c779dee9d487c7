/* The chart. Inside its drawings, a square is 100 units across. */

.board {
  --ruler: 1.25rem;
  display: grid;
  grid-template: var(--ruler) auto / var(--ruler) 1fr;
  width: min(100%, max(26rem, (100dvh - 6.25rem) * var(--columns) / var(--rows)));
  margin: 0 auto;
  user-select: none;
}

@media (min-width: 56.01rem) {
  .board { position: sticky; top: 0 }
}

.ruler {
  display: grid;
  grid-auto-columns: 1fr;
  grid-auto-rows: 1fr;
  place-items: center;
  color: var(--mist);
  font-size: 0.7rem;
}

.ruler.across { grid-area: 1 / 2; grid-auto-flow: column }
.ruler.down { grid-area: 2 / 1 }

.layers {
  position: relative;
  grid-area: 2 / 2;
  aspect-ratio: var(--columns) / var(--rows);
  overflow: hidden;
  border-radius: 6px;
  background: #10293f;
  box-shadow: 0 0 0 1px var(--rule), 0 1rem 3rem #0008;
}

.layers.in-line { outline: 2px dashed var(--graphite); outline-offset: 1px }

.layers > * {
  position: absolute;
  inset: 0;
  width: 100%;
  height: 100%;
}

.water rect { shape-rendering: crispEdges; transition: fill 0.5s }
.calm { fill: #0e2438 }
.blows-north { fill: oklch(0.46 0.085 235) }
.blows-northeast { fill: oklch(0.46 0.08 215) }
.blows-east { fill: oklch(0.44 0.075 198) }
.blows-southeast { fill: oklch(0.41 0.07 212) }
.blows-south { fill: oklch(0.38 0.08 238) }
.blows-southwest { fill: oklch(0.38 0.095 260) }
.blows-west { fill: oklch(0.41 0.105 272) }
.blows-northwest { fill: oklch(0.44 0.1 256) }

/* Each stream is a short dash that slides along its line. Its own layer spares the rest a repaint. */
.streams { will-change: transform; opacity: 0.4; transition: opacity 2s }

.streams path {
  fill: none;
  stroke: #d6f3ff;
  stroke-width: 2;
  stroke-linecap: round;
  stroke-dasharray: 70 270;

  /* A new stream gusts for a while and dies down, so the page is idle while the player thinks. */
  stroke-opacity: 0;
  animation: stream 4s linear calc(var(--phase) * -4s) 5;
}

@keyframes stream {
  from { stroke-dashoffset: 70; stroke-opacity: 0 }
  25%, 70% { stroke-opacity: 1 }
  to { stroke-dashoffset: -270; stroke-opacity: 0 }
}

.shallows { fill: none; stroke: #9fe3e018; stroke-linejoin: round }
.ground { fill: #55573f; stroke: #d9cda2; stroke-width: 2.5; stroke-linejoin: round }
.graticule { stroke: #ffffff1f; stroke-width: 1.2; transition: opacity 2s }

.land text {
  fill: #d9cda2;
  font: 19px var(--font-heading);
  letter-spacing: 5px;
  text-anchor: middle;
  text-transform: uppercase;
}

.blank { fill: #55758f }

.clash circle { fill: #e5484d; stroke: var(--night); stroke-width: 2 }
.clash path { stroke: #fff; stroke-width: 3; stroke-linecap: round }

.squares {
  display: grid;
  grid-template: repeat(var(--rows), 1fr) / repeat(var(--columns), 1fr);
  touch-action: pinch-zoom;
}

.squares button {
  min-width: 0;
  min-height: 0;
  padding: 0;
  border-radius: 5px;
  outline-offset: -3px;
  background: none;
}

.squares button[aria-current] { box-shadow: inset 0 0 0 2px var(--gold), 0 0 14px #f0c36d66 }
.squares button.hinted { outline: 3px dashed var(--gold) }

@media (hover: hover) {
  .squares button:hover { background: #ffffff12 }
}

/* On a finished chart, the grid melts away and leaves the weather. */
.water,
.winds { transition: filter 2s, opacity 2s, scale 2s }
.won .water { filter: blur(1.4rem) saturate(1.25) brightness(1.1); scale: 1.08 }
.won .winds { opacity: 0.3 }
.won .graticule { opacity: 0 }
.won .streams { opacity: 0.95 }
.won .streams path { stroke-dasharray: 130 210; animation-iteration-count: infinite }
.won .squares button:not(:focus-visible) { box-shadow: none }

@media (prefers-reduced-motion: reduce) {
  .streams path,
  .won .streams path { animation: none; stroke-dasharray: none; stroke-opacity: 0.45 }
  .water { transition-property: filter, opacity }
}
