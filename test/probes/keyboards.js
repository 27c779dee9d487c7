import { frame, labels, open, press } from "./playing.js";

const next_paint = () => new Promise(done => frame.contentWindow.requestAnimationFrame(() => setTimeout(done)));

// What's in E1 after each keystroke. The first chart opens with that square selected.
export async function contents_after(keystrokes) {
  await open("hauraki", 1);
  const seen = [];
  for (const keystroke of keystrokes) {
    await press(keystroke);
    await next_paint();
    seen.push(labels("#square-E1").replace("E1: ", ""));
  }

  return seen;
}
