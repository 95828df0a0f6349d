#!/usr/bin/env python3
"""Reloads in mid recording and chooses to stay, which a page test can't."""
import sys

sys.dont_write_bytecode = True
from support.chromium import open_page
from support.dances import play_first_dance, until_dances_load


def drum(tab, times):
    for _ in range(times):
        tab.press("f")
        for _ in range(10):
            tab.run("giveFrame(50)")


def taps_in_three_seconds(tab):
    was_lit, taps = False, 0
    for _ in range(60):
        is_lit = tab.run("giveFrame(50).then(() => document.querySelector('.pad.lit') !== null)")
        was_lit, taps = is_lit, taps + (is_lit and not was_lit)
    return taps


with open_page("frames.js") as tab:
    tab.run("untilDrawn()")
    until_dances_load(tab)
    tab.press("r")
    drum(tab, 4)

    tab.start("Page.reload")
    ends = ["Page.javascriptDialogOpening", "Page.loadEventFired"]
    answer = tab.wait_for(lambda message: message.get("method") in ends)
    assert answer["params"].get("type") == "beforeunload", "the browser didn't ask"
    tab.send("Page.handleJavaScriptDialog", accept=False)

    drum(tab, 2)
    tab.press("r")
    assert tab.run("untilShown('#dances li p')").startswith("0:03 · ")
    play_first_dance(tab)
    assert taps_in_three_seconds(tab) == 6, "the recording didn't go on"
