#!/usr/bin/env python3
"""Asks Chromium what the built site's style sheets set moving, which a page test can't see."""
from probing import expect, new_browser


def look(*flags):
    with new_browser("motion.js", *flags) as run:
        return run("watch_first_chart")


# The usual page shows that the probe can see motion. Only a finished chart streams for good.
usual = look()
expect("gusts in play", "stream" in usual["playing"]["moving"], True)
expect("endless in play", [it for it in usual["playing"]["moving"] if "endless" in it], [])
expect("streams at the finish", "endless stream" in usual["finished"]["moving"], True)

reduced = look("--force-prefers-reduced-motion")
for stage in ["playing", "finished"]:
    expect(f"reduced motion, {stage}", reduced[stage], {"moving": [], "has_still_streams": True})
