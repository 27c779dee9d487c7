/* High-contrast themes. The browser recolors words, borders and backgrounds, and drops shadows. But it
   leaves drawings alone, and the look has it leave whatever is pressed or current. So each thing here
   gets both its color and its ground from the page, or else both from the theme. The rose's
   rules are in rose.css, beside its usual colors. */

@media (forced-colors: active) {
  /* The chart keeps its own colors, with nothing faint. So do the bits of it that are shown elsewhere. */
  .squares { forced-color-adjust: none }
  .squares button { border-color: #ffffff55 }
  .squares button:focus-visible:not(.hinted) { outline-color: #fff; outline-offset: -6px }
  .blank { fill: var(--mist); r: 5px }
  .hop, .stray, .won .winds { opacity: 1 }
  .hop, .by-heading, .by-wind { stroke-width: 5.5 }
  .waiting.later { opacity: 0.7 }
  .portrait, .sample { border-radius: 4px; background: var(--night) }

  /* The theme has its own color for what's disabled, which needs little fading. With none, Chromium
     wouldn't repaint a button as it's enabled. */
  .page button:disabled { opacity: 0.9 }

  .seas a[aria-current],
  .page :is(.flock, .rose-setting) button[aria-pressed="true"] {
    background: Highlight;
    color: HighlightText;
    box-shadow: none;
    outline-color: Highlight;
    outline-offset: 1px;
  }

  .seas .count,
  .flock :is(.home, .astray) { color: inherit }

  .heading progress { forced-color-adjust: none; outline: 1px solid CanvasText; background: Canvas }
  .heading progress::-webkit-progress-value { background: CanvasText }
  .heading progress::-moz-progress-bar { background: CanvasText }
}
