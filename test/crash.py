#!/usr/bin/env python3
"""Kills Chromium in the middle of play, and looks for the player's winds when it starts again."""
from probing import expect, new_browser

TALLY = """
async function tally() {
  const counts = [...(await find(".seas")).querySelectorAll(".count")].map(it => it.textContent);
  return `${(await find(".tally")).textContent}, ${counts} finished`;
}
"""

# It finishes the first chart, and draws three winds on the second.
PLAY = TALLY + """
async function take_hints(count) {
  for (let i = 0; i < count; i++) {
    (await find(".tools button")).click();
    (await find(".hint button")).click();
    while (frame.contentDocument.querySelector(".hint")) await pause(10);
  }
}

frame.src = "./?sea=hauraki&chart=1";
await take_hints(17);
(await find("[aria-label='Next chart']")).click();
await find("[aria-label='Previous chart']");
await take_hints(3);

// Chromium holds localStorage's writes back for five seconds or more, so this doesn't wait for them.
await pause(2000);
return await tally();
"""

PLAYED = "3 of 20 winds, 1/100 finished"

# What a crash took comes back a moment after the page opens.
COME_BACK = TALLY + """
frame.src = "./?sea=hauraki&chart=2";
await find("[aria-label='Previous chart']");
for (let i = 0; i < 200 && await tally() != "%s"; i++) await pause(50);
return await tally();
""" % PLAYED

with new_browser() as run:
    expect("before the crash", run(PLAY), PLAYED)
    expect("after the crash", run(COME_BACK), PLAYED)
