#!/usr/bin/env python3
"""Reloads while the browser won't read the kept dances, which a page test can't."""
import sys

sys.dont_write_bytecode = True
from support.chromium import open_page

NONE_YET = "None yet. Press Record, and then drum."
UNREAD = "This browser couldn't read your dances. Reload to try again."
BUTTONS = "[...document.querySelectorAll('button')]"
LINES = "[...document.querySelectorAll('#dances > p, #dances h3')].map(line => line.textContent)"


def lines(tab):
    tab.run("untilShown('#dances > p, #dances h3')")
    return tab.run(LINES)


def record(tab):
    for key in "rfr":
        tab.press(key)


def reload(tab):
    """There are dances by now, so the visit that's ending mustn't have denied it."""
    assert NONE_YET not in tab.run("[...everSaid]"), f"{refusal}: the page said there were none"
    tab.reload_once_saved()


for refusal in ["open throws", "open fails", "reading throws", "reading is cut off"]:
    with open_page("frames.js", "refusals.js") as tab:
        assert lines(tab) == [NONE_YET]
        for _ in range(3):
            record(tab)
        tab.reload_once_saved()
        assert lines(tab) == ["Dance 3", "Dance 2", "Dance 1"], lines(tab)

        tab.run(f"sessionStorage.refusal = '{refusal}'")
        reload(tab)
        assert lines(tab) == [UNREAD], f"{refusal}: {lines(tab)}"

        # Deleting what was recorded meanwhile leaves an empty list too.
        tab.run("sessionStorage.clear()")
        record(tab)
        assert lines(tab) == [UNREAD, "Dance 1"], f"{refusal}: {lines(tab)}"
        tab.run("document.querySelector('[aria-label=\"Delete Dance 1\"]').click()")
        tab.run("untilShown('dialog[open]')")
        tab.run(f"{BUTTONS}.find(button => button.innerText === 'Delete it').click()")
        tab.run("untilShown('#dances ul:not(:has(li))')")
        assert lines(tab) == [UNREAD], f"{refusal}: {lines(tab)}"

        record(tab)
        reload(tab)
        assert sorted(lines(tab)) == ["Dance 1", "Dance 1", "Dance 2", "Dance 3"], lines(tab)
