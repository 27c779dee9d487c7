#!/usr/bin/env python3
"""Photographs the page in a light and a dark high-contrast theme, and measures what can be seen."""
from probing import expect, new_browser

for theme in ["light", "dark"]:
    with new_browser("contrast.js") as run:
        faults = run("hard_to_see", theme)
    expect(f"hard to see in a {theme} theme", faults, [])
