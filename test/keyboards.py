#!/usr/bin/env python3
"""Drums on keyboards of other layouts, which a page test can't imitate."""
import sys

sys.dont_write_bytecode = True
from support.chromium import open_page
from support.dances import until_dances_load

PLACES = ["KeyA", "KeyS", "KeyD", "KeyF", "KeyG", "KeyH", "KeyJ", "KeyK", "KeyL", "Semicolon"]
PADS = [["Tick"], ["Pat"], ["Rap"], ["Thump"], [], [], ["Thump"], ["Rap"], ["Pat"], ["Tick"]]
HOME_ROWS = {
    "US": "asdfghjkl;",
    "US, with Shift": "ASDFGHJKL:",
    "French": "qsdfghjklm",
    "German": "asdfghjklö",
    "Spanish": "asdfghjklñ",
    "Russian": "фывапролдж",
}


def pads_struck(tab, key, place):
    tab.press(key, place)
    tab.run("giveFrame(50)")
    pads = tab.run("[...document.querySelectorAll('.pad.lit')].map(pad => pad.ariaLabel)")
    tab.run("giveFrame(50).then(() => giveFrame(50))")  # Its light goes out.
    return pads


with open_page("frames.js") as tab:
    tab.run("untilDrawn()")
    for layout, row in HOME_ROWS.items():
        struck = [pads_struck(tab, key, place) for key, place in zip(row, PLACES)]
        assert struck == PADS, f"{layout}: the home row strikes {struck}"

# Each is a keyboard, a key and its place, then the pads that it strikes and whether it records.
R_KEYS = [
    ("US", "r", "KeyR", [], True),
    ("Dvorak", "r", "KeyO", [], True),
    ("Dvorak", "p", "KeyR", [], False),
    ("Colemak", "r", "KeyS", ["Pat"], False),
    ("Russian", "к", "KeyR", [], True),
]

with open_page("frames.js") as tab:
    tab.run("untilDrawn()")
    until_dances_load(tab)
    for layout, key, place, pads, records in R_KEYS:
        for is_first_press in [True, False]:
            assert pads_struck(tab, key, place) == pads, f"{layout}: {key} strikes the wrong pad"
            label = tab.run("document.querySelector('.record').textContent")
            is_recording = label == "Stop recording"
            assert is_recording == (records and is_first_press), f"{layout}: {key} leaves {label}"
