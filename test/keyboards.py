#!/usr/bin/env python3
"""Drums on keyboards of other layouts, which a page test can't imitate."""
import sys

sys.dont_write_bytecode = True
from support.chromium import open_page


def pads_struck(tab, key, place):
    tab.press(key, place)
    tab.run("giveFrame(50)")
    pads = tab.run("[...document.querySelectorAll('.pad.lit')].map(pad => pad.ariaLabel)")
    tab.run("giveFrame(50).then(() => giveFrame(50))")  # Its light goes out.
    return pads


with open_page("frames.js") as tab:
    tab.run("untilDrawn()")
    assert pads_struck(tab, "l", "KeyL") == ["Pat"]
    assert pads_struck(tab, "ö", "Semicolon") == ["Tick"]
