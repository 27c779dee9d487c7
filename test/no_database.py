#!/usr/bin/env python3
"""Plays in a browser that has no IndexedDB, where the wait for a crash's rescue has to end too."""
from probing import expect, new_browser

with new_browser("no_database.js") as run:
    expect("a wind with no database", run("draw_and_reload"),
           {"has_database": False, "warning": "", "reloaded": "E1: east"})
