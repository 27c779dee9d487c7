#!/usr/bin/env python3
"""Makes every kind of move before the work that a crash took is back, and looks for all of that work."""
from probing import expect, new_browser

# A wind, rubbing out, a cross, a line and each of its endings, a hint, Fill in and Start over.
MOVES = ["d", "d s", "k d", "t", "t d i", "t d p", "t d l", "h .hint>button", "E1 d F4 z f",
         "d .tools>:last-child .danger"]

# A crash undoes localStorage's latest writes, or all of them. Each move meets both, and the moves
# take turns on a finished chart, one with ink, one with a line, and one that has no work.
PROBE = """
async function everything() {
  const seen = [];
  for (const number of [1, 2, 3]) {
    await open("hauraki", number);
    seen.push(await tally(), labels(".squares button"));
  }

  return seen.join("\\n");
}

async function play_on(number, hints, steps) {
  await open("hauraki", number);
  await take_hints(hints);
  await play(steps);
  await pause(500);
}

const blank = ".squares>[aria-label$=blank]";
for (const number of [1, 2, 3]) await play_on(number, 2, "n");
const earlier = { ...localStorage };
await play_on(1, 15, "n");
await play_on(2, 3, `${blank} k w`);
await play_on(3, 1, `t ${blank} w ${blank} e ${blank} k w`);
const work = await everything();
for (const [i, steps] of %s.entries()) {
  for (const [j, left] of [{}, earlier].entries()) {
    const number = (i + 2 * j) %% 4 + 1;
    await new Promise(done => Object.assign(frame, { onload: done, src: "about:blank" }));
    localStorage.clear();
    Object.assign(localStorage, left);
    await before_rescue("hauraki", number, steps);
    if (await settled(everything, work) != work) return [work, `"${steps}" on chart ${number}`];
  }
}

return [work, null];
""" % MOVES

with new_browser() as run:
    work, culprit = run(PROBE)

for mark in ["17 of 17 winds", "1/100", "crossed off", "the line's guess", "in pencil;"]:
    expect(f"{mark} among the work", mark in work, True)

expect("an early move that lost work", culprit, None)
