#!/usr/bin/env python3
"""Reloads while the browser won't read the kept dances, which a page test can't."""
import sys

sys.dont_write_bytecode = True
from support.chromium import open_page
from support.dances import allow_storage, button, listed, record_a_tap, refuse_storage

NONE_YET = "None yet. Press Record, and then drum."
UNREAD = "This browser couldn't read your dances. Reload to try again."
BUTTONS = "[...document.querySelectorAll('button')]"


def reload(tab, refusal):
    """There are dances by now, so the visit that's ending mustn't have denied it."""
    assert NONE_YET not in tab.run("[...everSaid]"), f"{refusal}: the page said there were none"
    tab.reload_once_saved()


for refusal in ["open throws", "open fails", "reading throws", "reading is cut off"]:
    with open_page("frames.js", "refusals.js") as tab:
        assert listed(tab) == [NONE_YET]
        for _ in range(3):
            record_a_tap(tab)
        tab.reload_once_saved()
        assert listed(tab) == ["Dance 3", "Dance 2", "Dance 1"], listed(tab)

        refuse_storage(tab, refusal)
        reload(tab, refusal)
        assert listed(tab) == [UNREAD], f"{refusal}: {listed(tab)}"

        # Deleting what was recorded meanwhile leaves an empty list too.
        allow_storage(tab)
        record_a_tap(tab)
        assert listed(tab) == [UNREAD, "Dance 1"], f"{refusal}: {listed(tab)}"
        tab.run(f"{button('Delete Dance 1')}.click()")
        tab.run("untilShown('dialog[open]')")
        tab.run(f"{BUTTONS}.find(button => button.innerText === 'Delete it').click()")
        tab.run("untilShown('#dances ul:not(:has(li))')")
        assert listed(tab) == [UNREAD], f"{refusal}: {listed(tab)}"

        record_a_tap(tab)
        reload(tab, refusal)
        assert sorted(listed(tab)) == ["Dance 1", "Dance 1", "Dance 2", "Dance 3"], listed(tab)
