#!/usr/bin/env python3
"""Asks Chromium what the built site's style sheets set moving, which a page test can't see."""
import json

from probing import expect, new_browser

# The first chart, with all but C1 drawn.
LOGBOOK = {"entries": {"hauraki-1": {"winds": ".3243334444555556"}}}

# It finishes the chart, and returns what moves before and after.
PROBE = """
localStorage.setItem("logbook", JSON.stringify(%s));
frame.src = "./";

// A fade isn't motion, and nor is a change that's over within a frame.
const fades = /opacity|fill|color|filter|shadow/;
function moving() {
  const found = frame.contentDocument.getAnimations()
    .filter(it => !fades.test(it.transitionProperty ?? ""))
    .map(it => [it.animationName ?? it.transitionProperty, it.effect.getComputedTiming().activeDuration])
    .filter(([_, ms]) => ms > 16)
    .map(([name, ms]) => ms == Infinity ? `endless ${name}` : name);
  return [...new Set(found)].sort();
}

async function look() {
  const stream = frame.contentWindow.getComputedStyle(await find(".streams path"));
  return { moving: moving(), has_still_streams: stream.animationName == "none" && stream.strokeOpacity > 0 };
}

await find("[aria-label='C5: west']");
(await find(".flock [aria-pressed='false']")).click();
await pause(0);
const playing = await look();
(await find("#square-C1")).click();
(await find("[aria-label='Wind in C1'] [aria-label='Blow south']")).click();
await find(".finished");
return { playing, finished: await look() };
""" % json.dumps(LOGBOOK)


def look(*flags):
    with new_browser(*flags) as run:
        return run(PROBE)


# The usual page shows that the probe can see motion. Only a finished chart streams for good.
usual = look()
expect("gusts in play", "stream" in usual["playing"]["moving"], True)
expect("endless in play", [it for it in usual["playing"]["moving"] if "endless" in it], [])
expect("streams at the finish", "endless stream" in usual["finished"]["moving"], True)

reduced = look("--force-prefers-reduced-motion")
for stage in ["playing", "finished"]:
    expect(f"reduced motion, {stage}", reduced[stage], {"moving": [], "has_still_streams": True})
