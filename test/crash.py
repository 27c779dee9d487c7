#!/usr/bin/env python3
"""Kills Chromium in the middle of play, and looks for the player's work when it starts again."""
from probing import expect, new_browser


def work_outlasts_a_crash(run):
    played = "3 of 20 winds, 1/100 finished"
    expect("before the crash", run("finish_one_chart_and_begin_another"), played)
    expect("after the crash", run("come_back_to", 2, played), played)


def a_quick_key_on_another_chart_loses_nothing(run):
    finished = "17 of 17 winds, 1/100 finished"
    run("finish_first_chart")
    expect("after a quick key on another chart", run("press_early_on_another_chart", finished), finished)


def a_quick_key_with_no_crash_is_saved(run):
    """A move can't tell that there's nothing to rescue, so it waits, and is then saved without another."""
    expect("a quick key with no crash", run("press_early_with_nothing_to_rescue"), "E1: east")


def rescued_work_replaces_a_quick_key_on_its_chart(run):
    marks = "C2: blank, with north crossed off; F4: southwest; C5: west, in pencil, the line's guess"
    run("leave_ink_a_cross_and_a_line")
    expect("after a quick key on the same chart", run("press_early_on_the_same_chart", marks),
           {"rescued": marks, "selected": "C1: blank", "reloaded": marks})


# Each trial has a browser of its own, which crashes at the end of each run.
for trial in [
    work_outlasts_a_crash,
    a_quick_key_on_another_chart_loses_nothing,
    a_quick_key_with_no_crash_is_saved,
    rescued_work_replaces_a_quick_key_on_its_chart,
]:
    with new_browser("crash.js") as run:
        trial(run)
