#!/usr/bin/env python3
"""Types on keyboards of other layouts, since a page test's keyboard is always QWERTY."""
import json

from probing import expect, new_browser

# The nine keys with S in the middle, in reading order, and what each leaves in a square.
CODES = ["KeyQ", "KeyW", "KeyE", "KeyA", "KeyS", "KeyD", "KeyZ", "KeyX", "KeyC"]
WINDS = ["northwest", "north", "northeast", "west", "blank", "east", "southwest", "south", "southeast"]

# What those keys type.
LAYOUTS = {"AZERTY": "azeqsdwxc"}

# It returns what's in E1 after each press.
PROBE = """
frame.src = "./";
const square = await find("#square-E1"), seen = [];
for (const press of %s) {
  square.dispatchEvent(new frame.contentWindow.KeyboardEvent("keydown", { ...press, bubbles: true }));
  await new Promise(done => frame.contentWindow.requestAnimationFrame(() => setTimeout(done)));
  seen.push(square.ariaLabel.replace("E1: ", ""));
}

return seen;
"""


def after_each(presses):
    with new_browser() as run:
        return run(PROBE % json.dumps(presses))


for layout, letters in LAYOUTS.items():
    expect(layout, after_each([{"code": code, "key": key} for code, key in zip(CODES, letters)]), WINDS)
