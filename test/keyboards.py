#!/usr/bin/env python3
"""Drums on keyboards of other layouts, which a page test can't imitate."""
import sys

sys.dont_write_bytecode = True
from support.chromium import open_page

PLACES = ["KeyA", "KeyS", "KeyD", "KeyF", "KeyG", "KeyH", "KeyJ", "KeyK", "KeyL", "Semicolon"]
PADS = [["Tick"], ["Pat"], ["Rap"], ["Thump"], [], [], ["Thump"], ["Rap"], ["Pat"], ["Tick"]]
HOME_ROWS = {
    "US": "asdfghjkl;",
    "US, with Shift": "ASDFGHJKL:",
    "French": "qsdfghjklm",
    "German": "asdfghjklö",
    "Spanish": "asdfghjklñ",
    "Russian": "фывапролдж",
}


def pads_struck(tab, key, place):
    tab.press(key, place)
    tab.run("giveFrame(50)")
    pads = tab.run("[...document.querySelectorAll('.pad.lit')].map(pad => pad.ariaLabel)")
    tab.run("giveFrame(50).then(() => giveFrame(50))")  # Its light goes out.
    return pads


with open_page("frames.js") as tab:
    tab.run("untilDrawn()")
    for layout, row in HOME_ROWS.items():
        struck = [pads_struck(tab, key, place) for key, place in zip(row, PLACES)]
        assert struck == PADS, f"{layout}: the home row strikes {struck}"
