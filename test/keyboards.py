#!/usr/bin/env python3
"""Types on keyboards of other layouts, since a page test's keyboard is always QWERTY."""
from probing import expect, new_browser

# The nine keys with S in the middle, in reading order, and what each leaves in a square.
CODES = ["KeyQ", "KeyW", "KeyE", "KeyA", "KeyS", "KeyD", "KeyZ", "KeyX", "KeyC"]
WINDS = ["northwest", "north", "northeast", "west", "blank", "east", "southwest", "south", "southeast"]

# What those keys type.
LAYOUTS = {
    "QWERTY": "qweasdzxc",
    "Caps Lock": "QWEASDZXC",
    "AZERTY": "azeqsdwxc",
    "QWERTZ": "qweasdyxc",
    "Dvorak": "',.aoe;qj",
    "Russian": "йцуфывячс",
}

# Each case is a press, and what it should leave in the square.
CASES = [
    (f"{key} on {layout}", {"code": code, "key": key}, wind)
    for layout, letters in LAYOUTS.items()
    for code, key, wind in zip(CODES, letters, WINDS)
] + [
    # QWERTZ has its Z far from S.
    ("z on QWERTZ", {"code": "KeyY", "key": "z"}, "southeast"),
    # A shortcut goes by its letter, wherever that is, and the browser's own draw nothing.
    ("Ctrl+Z on AZERTY", {"code": "KeyW", "key": "z", "ctrlKey": True}, "south"),
    ("Alt+D", {"code": "KeyD", "key": "d", "altKey": True}, "south"),
    ("Command+A", {"code": "KeyA", "key": "a", "metaKey": True}, "south"),
]

with new_browser("keyboards.js") as run:
    seen = run("contents_after", [press for _, press, _ in CASES])

expect("wrong presses", [name for (name, _, wind), found in zip(CASES, seen, strict=True) if found != wind], [])
