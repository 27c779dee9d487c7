// The browser is killed after each of these. Chromium holds localStorage's writes back for five
// seconds or more, so none of the pauses waits for them.
import { before_rescue, find, labels, open, pause, play, settled, take_hints, tally } from "./playing.js";

export async function finish_one_chart_and_begin_another() {
  await open("hauraki", 1);
  await take_hints(17);
  (await find("[aria-label='Next chart']")).click();
  await find("[aria-label='Previous chart']");
  await take_hints(3);
  await pause(2000);
  return await tally();
}

// What a crash took comes back a moment after the page opens.
export async function come_back_to(number, wanted_tally) {
  await open("hauraki", number);
  return await settled(tally, wanted_tally);
}

export async function finish_first_chart() {
  await open("hauraki", 1);
  await take_hints(17);
  await pause(1000);
}

export async function press_early_on_another_chart(wanted_tally) {
  await before_rescue("pacific", 2, "d");
  return await come_back_to(1, wanted_tally);
}

export async function press_early_with_nothing_to_rescue() {
  await open("hauraki", 2);
  await pause(1000);
  await before_rescue("hauraki", 1, "d");
  await pause(2000);
  await open("hauraki", 1);
  return labels("#square-E1");
}

export async function leave_ink_a_cross_and_a_line() {
  await open("hauraki", 1);
  await play("F4 z C2 k w k t C5 a");
  await pause(1000);
}

export async function press_early_on_the_same_chart(wanted_marks) {
  const marks = () => settled(() => labels("#square-C2, #square-F4, #square-C5"), wanted_marks);
  await before_rescue("hauraki", 1, "d");
  const rescued = await marks(), selected = labels(".squares [aria-current]");
  await open("hauraki", 1);
  return { rescued, selected, reloaded: await marks() };
}
