import { before_rescue, labels, load, open, pause, play, settled, take_hints, tally } from "./playing.js";

// The tally and every square of the first three charts.
async function everything() {
  const seen = [];
  for (const number of [1, 2, 3]) {
    await open("hauraki", number);
    seen.push(await tally(), labels(".squares button"));
  }

  return seen.join("\n");
}

async function play_on(number, hints, steps) {
  await open("hauraki", number);
  await take_hints(hints);
  await play(steps);
  await pause(500);
}

// Leaves localStorage as a crash would, with only these items in it.
async function crash(left) {
  await load("about:blank");
  localStorage.clear();
  Object.assign(localStorage, left);
}

// Gives the work that's at stake, and the first of these moves that loses any of it.
//
// A crash undoes localStorage's latest writes, or all of them. Each move meets both, and the moves
// take turns on a finished chart, one with ink, one with a line, and one that has no work.
export async function find_move_that_loses_work(moves) {
  const blank = ".squares>[aria-label$=blank]";
  for (const number of [1, 2, 3]) await play_on(number, 2, "n");
  const earlier = { ...localStorage };
  await play_on(1, 15, "n");
  await play_on(2, 3, `${blank} k w`);
  await play_on(3, 1, `t ${blank} w ${blank} e ${blank} k w`);
  const work = await everything();
  for (const [i, steps] of moves.entries()) {
    for (const [j, left] of [{}, earlier].entries()) {
      const number = (i + 2 * j) % 4 + 1;
      await crash(left);
      await before_rescue("hauraki", number, steps);
      if (await settled(everything, work) != work) return [work, `"${steps}" on chart ${number}`];
    }
  }

  return [work, null];
}
