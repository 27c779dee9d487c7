#!/usr/bin/env python3
"""Photographs the page in a light and a dark high-contrast theme, and measures what can be seen."""
from probing import expect, new_browser

# The least contrasts are those of WCAG: 4.5 for words, and 3 for anything else.
MEASURING = """
const faults = new Set();
Object.assign(frame, { height: 1700, style: "position: fixed; inset: 0; border: 0" });
await devtools("Emulation.setDeviceMetricsOverride", { width: 1100, height: 1700, deviceScaleFactor: 1, mobile: false });
await devtools("Emulation.setEmulatedMedia", { features: [
  { name: "forced-colors", value: "active" },
  { name: "prefers-color-scheme", value: theme },
  { name: "prefers-reduced-motion", value: "reduce" },
] });

const linear = Array.from({ length: 256 }, (_, i) => i <= 10 ? i / 3294.6 : ((i / 255 + 0.055) / 1.055) ** 2.4);
const contrast = (a, b) => (Math.max(a, b) + 0.05) / (Math.min(a, b) + 0.05);
const greatest = numbers => numbers.reduce((a, b) => Math.max(a, b));

function all(selector) {
  const found = [...frame.contentDocument.querySelectorAll(selector)];
  if (!found.length) faults.add(`there's no ${selector}`);
  return found;
}

// Gives a function from a box to the luminance of each of its pixels.
async function photograph() {
  for (const fade of frame.contentDocument.getAnimations()) fade.finish();
  const { data } = await devtools("Page.captureScreenshot", { optimizeForSpeed: true });
  const picture = await createImageBitmap(await (await fetch(`data:image/png;base64,${data}`)).blob());
  const pen = new OffscreenCanvas(picture.width, picture.height).getContext("2d", { willReadFrequently: true });
  pen.drawImage(picture, 0, 0);
  return ({ x, y, width, height }) => {
    const rgba = pen.getImageData(x, y, width + 1, height + 1).data;
    return Array.from({ length: rgba.length / 4 }, (_, i) =>
      0.2126 * linear[rgba[4 * i]] + 0.7152 * linear[rgba[4 * i + 1]] + 0.0722 * linear[rgba[4 * i + 2]]);
  };
}

const name_of = it => `${it.getAttribute("class") ?? it.tagName} in ${it.closest("[aria-label]")?.ariaLabel ?? "the page"}`;

// A mark can be seen if the picture changes enough when it's taken away.
async function expect_marks(marks, take_away = it => it.style.visibility = "hidden") {
  const before = marks.map(it => it.style.cssText), shown = await photograph();
  marks.forEach(take_away);
  const hidden = await photograph();
  for (const [i, mark] of marks.entries()) {
    mark.style.cssText = before[i];
    const box = mark.getBoundingClientRect(), ground = hidden(box);
    if (greatest(shown(box).map((it, at) => contrast(it, ground[at]))) < 3) faults.add(name_of(mark));
  }
}

const commonest = pixels => [...Map.groupBy(pixels, it => it)].sort((a, b) => b[1].length - a[1].length)[0][0];

async function expect_words(elements) {
  const shown = await photograph(), range = frame.contentDocument.createRange();
  for (const words of elements.flatMap(it => [...it.childNodes])) {
    if (words.nodeType != Node.TEXT_NODE || !/\\w/.test(words.data)) continue;
    range.selectNode(words);
    const pixels = shown(range.getClientRects()[0]), ground = commonest(pixels);
    if (greatest(pixels.map(it => contrast(it, ground))) < 4.5) faults.add(`"${words.data}"`);
  }
}

// Each of these controls has a face that contrasts with those of all the others.
async function expect_to_stand_out(selector, others) {
  const shown = await photograph();
  const faces = them => all(them).map(it => {
    const { x, y, width, height } = it.getBoundingClientRect();
    return commonest(shown({ x: x + width / 4, y: y + height / 4, width: width / 2, height: height / 2 }));
  });

  if (faces(selector).some(a => faces(others).some(b => contrast(a, b) < 3))) faults.add(`${selector} blends in`);
}
"""

FIRST_CHART = """
await open("hauraki", 1);
await play("F2");
await expect_marks(all(".petal .arrow"));
await expect_to_stand_out(".petal:is([aria-label$=southeast], [aria-label$=south], [aria-label$=southwest])", ".unlikely");
await play("k x k");
await expect_marks(all(".petal .cross"));
await play("E1 d");
await expect_marks(all("progress"), bar => bar.value = 0);
for (let i = 0; i < 3; i++) {
  await play("n");
  await expect_words(all(".flock span"));
  await expect_to_stand_out(".flock [aria-pressed=true]", ".flock [aria-pressed=false]");
}

await play(".help-button");
await expect_marks(all(".help .sample"));
"""

for theme in ["light", "dark"]:
    with new_browser() as run:
        faults = run(f'const theme = "{theme}"; {MEASURING} {FIRST_CHART} return [...faults];')
    expect(f"hard to see in a {theme} theme", faults, [])
