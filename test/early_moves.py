#!/usr/bin/env python3
"""Makes every kind of move before the work that a crash took is back, and looks for all of that work."""
from probing import expect, new_browser

# A wind, rubbing out, a cross, a line and each of its endings, a hint, Fill in and Start over.
MOVES = ["d", "d s", "k d", "t", "t d i", "t d p", "t d l", "h .hint>button", "E1 d F4 z f",
         "d .tools>:last-child .danger"]

with new_browser("early_moves.js") as run:
    work, culprit = run("find_move_that_loses_work", MOVES)

for mark in ["17 of 17 winds", "1/100", "crossed off", "the line's guess", "in pencil;"]:
    expect(f"{mark} among the work", mark in work, True)

expect("an early move that lost work", culprit, None)
