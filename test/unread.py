#!/usr/bin/env python3
"""Reloads while the browser won't read the kept dances, which a page test can't."""
import sys

sys.dont_write_bytecode = True
from support.chromium import open_page

NONE_YET = "None yet. Press Record, and then drum."
UNREAD = "This browser couldn't read your dances. Reload to try again."
LINES = "[...document.querySelectorAll('#dances > p, #dances h3')].map(line => line.textContent)"


def lines(tab):
    tab.run("untilShown('#dances > p, #dances h3')")
    return tab.run(LINES)


def record(tab):
    for key in "rfr":
        tab.press(key)


with open_page("frames.js", "refusals.js") as tab:
    assert lines(tab) == [NONE_YET]
    for _ in range(3):
        record(tab)
    tab.reload_once_saved()

    tab.run("sessionStorage.refusal = 'open throws'")
    tab.reload_once_saved()
    assert lines(tab) == [UNREAD], lines(tab)

    tab.run("sessionStorage.clear()")
    record(tab)
    assert lines(tab) == [UNREAD, "Dance 1"], lines(tab)
    tab.reload_once_saved()
    assert sorted(lines(tab)) == ["Dance 1", "Dance 1", "Dance 2", "Dance 3"], lines(tab)
