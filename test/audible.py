#!/usr/bin/env python3
"""Checks that sound comes out of the built page, in real time and under the browser's own rules."""
import sys

sys.dont_write_bytecode = True
from support.chromium import open_page

with open_page("frames.js", "microphone.js") as tab:
    tab.run("untilDrawn()")
    tab.run("flipSwitch('Tune')")
    tab.press("a")
    assert tab.run("becomesAudible()"), "the very first tap wasn't heard"

    tab.run("room.fallAsleep()")
    assert tab.run("room.peak()") == 0
    tab.press("a")
    assert tab.run("becomesAudible()"), "a tap wasn't heard after the browser had paused the sound"

with open_page("frames.js", "microphone.js") as tab:
    tab.run("untilDrawn()")
    for key in ["ArrowUp"] * 10 + ["ArrowDown"] * 15:
        tab.press(key)
        tab.run("giveFrame(40)")
    assert tab.run("document.querySelectorAll('.spark').length") > 0
    assert tab.run("becomesAudible()"), "the arrow keys dropped him on the plank without a sound"
