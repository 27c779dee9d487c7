/* The compass rose. panel.css gives it its place. */

.rose {
  position: relative;
  flex: none;
  align-self: start;
  width: 10rem;
  height: 10rem;
  border-radius: 50%;
  background: var(--night);
  box-shadow: inset 0 0 0 1px var(--rule);
}

.rose button {
  position: absolute;
  inset: 0;
  display: grid;
  place-items: center;
  width: 2.6rem;
  height: 2.6rem;
  min-height: 0;
  margin: auto;
  padding: 0;
  border-radius: 50%;
}

.rose .eraser { color: var(--mist) }

/* Each state of a petal sets the color of its --face and of its --arrow. Later states win. */
.petal { --face: #1d3d58; transform: rotate(var(--turn)) translateY(-3.45rem); background: var(--face) }
.petal.unlikely { --face: transparent; --arrow: #587389 }
.petal[aria-pressed="true"] { --face: var(--gold); --arrow: var(--night) }
.petal svg { width: 100%; height: 100% }
.petal:has(.cross) :is(.arrow, .pencil-arrow) { opacity: 0.7 }

/* A rose that crosses off is hatched, and its petals are only outlined. */
.rose.crossing { background: repeating-linear-gradient(45deg, var(--night) 0 5px, #4a2c33 5px 8px) }
.crossing .petal { --face: var(--night); border: 1.5px solid var(--rim, var(--cross)) }
.crossing .petal.unlikely { --rim: var(--rule) }

@media (hover: hover) {
  .rose :enabled:hover { box-shadow: 0 0 0 2px var(--gold) }
}

/* In a high-contrast theme, the same colors come from the theme. A wind that suits the square has a
   solid disk, and the square's own wind has a ring as well. contrast.css has the rest of the page. */
@media (forced-colors: active) {
  .rose .petal {
    --theme: ButtonText;
    --face: var(--theme);
    --arrow: ButtonFace;
    --cross: var(--arrow);
    --gold: Highlight;
    border: 1px solid var(--theme);
    outline-color: Highlight;
    forced-color-adjust: none;
  }

  .rose .petal:disabled { --theme: GrayText }
  .rose .petal.unlikely { --face: ButtonFace; --arrow: var(--theme) }

  .rose .petal[aria-pressed="true"] {
    --face: Highlight;
    --arrow: HighlightText;
    box-shadow: inset 0 0 0 2px var(--face), inset 0 0 0 4px var(--arrow);
  }

  .petal .cross { stroke-width: 6 }
  .petal .cross-edge { stroke: var(--face); stroke-width: 11 }
  .rose.crossing { outline: 2px dashed }
}
