// Measures what can be seen in pictures of the page. The least contrasts are those of WCAG: 4.5 for
// words, and 3 for anything else.
import { devtools, frame, matching } from "./playing.js";

// All that has been found hard to see.
export const faults = new Set();

export async function set_screen(width, deviceScaleFactor) {
  Object.assign(frame, { width, height: 1700, style: "position: fixed; inset: 0; border: 0" });
  await devtools("Emulation.setDeviceMetricsOverride", { width, height: 1700, deviceScaleFactor, mobile: false });
}

export async function set_theme(theme) {
  await devtools("Emulation.setEmulatedMedia", { features: [
    { name: "forced-colors", value: "active" },
    { name: "prefers-color-scheme", value: theme },
    { name: "prefers-reduced-motion", value: "reduce" },
  ] });
}

const linear = Array.from({ length: 256 }, (_, i) => i <= 10 ? i / 3294.6 : ((i / 255 + 0.055) / 1.055) ** 2.4);
const contrast = (a, b) => (Math.max(a, b) + 0.05) / (Math.min(a, b) + 0.05);
const greatest = numbers => numbers.reduce((a, b) => Math.max(a, b));

export function all(selector) {
  const found = matching(selector);
  if (!found.length) faults.add(`there's no ${selector}`);
  return found;
}

// Gives a function from a box to the luminance of each of its pixels.
async function photograph() {
  for (const fade of frame.contentDocument.getAnimations()) fade.finish();
  const { data } = await devtools("Page.captureScreenshot", { optimizeForSpeed: true });
  const picture = await createImageBitmap(await (await fetch(`data:image/png;base64,${data}`)).blob());
  const pen = new OffscreenCanvas(picture.width, picture.height).getContext("2d", { willReadFrequently: true });
  pen.drawImage(picture, 0, 0);
  return ({ x, y, width, height }) => {
    const rgba = pen.getImageData(...[x, y, width + 1, height + 1].map(it => it * devicePixelRatio)).data;
    return Array.from({ length: rgba.length / 4 }, (_, i) =>
      0.2126 * linear[rgba[4 * i]] + 0.7152 * linear[rgba[4 * i + 1]] + 0.0722 * linear[rgba[4 * i + 2]]);
  };
}

const name_of = it => `${it.getAttribute("class") ?? it.tagName} in ${it.closest("[aria-label]")?.ariaLabel ?? "the page"}`;

// A mark can be seen if the picture changes enough when it's taken away. It may lie `reach` outside its box.
export async function expect_marks(marks, take_away = it => it.style.visibility = "hidden", reach = 0) {
  const before = marks.map(it => it.style.cssText), shown = await photograph();
  marks.forEach(take_away);
  const hidden = await photograph();
  for (const [i, mark] of marks.entries()) {
    mark.style.cssText = before[i];
    const { x, y, width, height } = mark.getBoundingClientRect();
    const box = { x: x - reach, y: y - reach, width: width + 2 * reach, height: height + 2 * reach }, ground = hidden(box);
    if (greatest(shown(box).map((it, at) => contrast(it, ground[at]))) < 3) faults.add(name_of(mark));
  }
}

const commonest = pixels => [...Map.groupBy(pixels, it => it)].sort((a, b) => b[1].length - a[1].length)[0][0];

export async function expect_words(elements) {
  const shown = await photograph(), range = frame.contentDocument.createRange();
  for (const words of elements.flatMap(it => [...it.childNodes])) {
    if (words.nodeType != Node.TEXT_NODE || !/\w/.test(words.data)) continue;
    range.selectNode(words);
    const pixels = shown(range.getClientRects()[0]), ground = commonest(pixels);
    if (greatest(pixels.map(it => contrast(it, ground))) < 4.5) faults.add(`"${words.data}"`);
  }
}

// Each of these controls has a face that contrasts with those of all the others.
export async function expect_to_stand_out(selector, others) {
  const shown = await photograph();
  const faces = them => all(them).map(it => {
    const { x, y, width, height } = it.getBoundingClientRect();
    return commonest(shown({ x: x + width / 4, y: y + height / 4, width: width / 2, height: height / 2 }));
  });

  if (faces(selector).some(a => faces(others).some(b => contrast(a, b) < 3))) faults.add(`${selector} blends in`);
}

// This names no word or mark, so it covers any that's added to the screen.
export async function expect_all_plain(within = "body") {
  const is_shown = it => it.checkVisibility() && !it.closest(".sr-only");
  await expect_words(all(`${within} :not(svg *)`).filter(is_shown));

  // The rest of a drawing is the ground that its marks lie on. Those that overlap take turns.
  const ground = ".water *, .streams *, .land path, .diagram > rect, .graticule, .cross-edge, .guess-disk";
  const marks = matching(`${within} :is(svg :not(g), progress)`)
    .filter(it => is_shown(it) && !it.matches(ground));
  const turn = it => [".cross", "[class$=arrow]", ".pin-face > :first-child", "*"].find(kind => it.matches(kind));
  for (const some of Map.groupBy(marks, turn).values()) await expect_marks(some);
}
