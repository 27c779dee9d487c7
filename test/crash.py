#!/usr/bin/env python3
"""Kills Chromium in the middle of play, and looks for the player's winds when it starts again."""
from probing import expect, new_browser

# It finishes the first chart, and draws three winds on the second.
PLAY = """
await open("hauraki", 1);
await take_hints(17);
(await find("[aria-label='Next chart']")).click();
await find("[aria-label='Previous chart']");
await take_hints(3);

// Chromium holds localStorage's writes back for five seconds or more, so this doesn't wait for them.
await pause(2000);
return await tally();
"""

PLAYED = "3 of 20 winds, 1/100 finished"

# What a crash took comes back a moment after the page opens.
COME_BACK = """
await open("hauraki", 2);
return await settled(tally, "%s");
""" % PLAYED

with new_browser() as run:
    expect("before the crash", run(PLAY), PLAYED)
    expect("after the crash", run(COME_BACK), PLAYED)

FINISHED = "17 of 17 winds, 1/100 finished"

with new_browser() as run:
    run('await open("hauraki", 1); await take_hints(17); await pause(1000); return await tally();')
    expect("after a quick key on another chart", run("""
    await before_rescue("pacific", 2, "d");
    await open("hauraki", 1);
    return await settled(tally, "%s");
    """ % FINISHED), FINISHED)

# A move can't tell that there's nothing to rescue, so it waits, and is then saved without another.
with new_browser() as run:
    expect("a quick key with no crash", run("""
    await open("hauraki", 2);
    await pause(1000);
    await before_rescue("hauraki", 1, "d");
    await pause(2000);
    await open("hauraki", 1);
    return labels("#square-E1");
    """), "E1: east")

NOTES = "C2: blank, with north crossed off; F4: southwest; C5: west, in pencil, the line's guess"

with new_browser() as run:
    run('await open("hauraki", 1); await play("F4 z C2 k w k t C5 a"); await pause(1000); return await tally();')
    expect("after a quick key on the same chart, and a reload", run("""
    const notes = () => settled(() => labels("#square-C2, #square-F4, #square-C5"), "%s");
    await before_rescue("hauraki", 1, "d");
    const rescued = await notes(), selected = labels(".squares [aria-current]");
    await open("hauraki", 1);
    return [rescued, selected, await notes()];
    """ % NOTES), [NOTES, "C1: blank", NOTES])
