import { find, frame, open, play } from "./playing.js";

// A fade isn't motion, and nor is a change that's over within a frame.
const fades = /opacity|fill|color|filter|shadow/;

function moving() {
  const found = frame.contentDocument.getAnimations()
    .filter(it => !fades.test(it.transitionProperty ?? ""))
    .map(it => [it.animationName ?? it.transitionProperty, it.effect.getComputedTiming().activeDuration])
    .filter(([_, ms]) => ms > 16)
    .map(([name, ms]) => ms == Infinity ? `endless ${name}` : name);
  return [...new Set(found)].sort();
}

async function look() {
  const stream = frame.contentWindow.getComputedStyle(await find(".streams path"));
  return { moving: moving(), has_still_streams: stream.animationName == "none" && stream.strokeOpacity > 0 };
}

// What moves on the first chart in play, just as another bird is followed, and once it's finished.
export async function watch_first_chart() {
  await open("hauraki", 1);
  await play("E1 d F4 z f B4 z .flock>[aria-pressed=false]");
  const playing = await look();
  await play("C5 a");
  await find(".finished");
  return { playing, finished: await look() };
}
