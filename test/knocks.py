#!/usr/bin/env python3
"""Measures each knock that the built page sounds, and compares it with the drawn landing."""
import itertools
import sys

sys.dont_write_bytecode = True
from support.chromium import open_page
from support.dances import play_first_dance, record_a_tap, until_dances_load

with open_page("frames.js", "studio.js") as tab:
    tab.run("untilDrawn()")
    tab.run("flipSwitch('Tune')")
    seen = []
    for key in "asdf" * 5:
        tab.press(key)
        seen.append({"source": "hand", "delay": 0})
        for _ in range(10):
            seen += tab.run("landingsInFrame(40)")
    heard = tab.run("measureKnocks()")

assert len(heard) == len(seen), f"{len(seen)} taps and landings made {len(heard)} sounds"
knocks = [sight | sound for sight, sound in zip(seen, heard)]
taps = [knock for knock in knocks if knock["source"] == "hand"]
landings = [knock for knock in knocks if knock["source"] != "hand"]

for knock in knocks:
    assert 0.02 < knock["peak"] <= 1, f"a knock is inaudible, or clips: {knock}"

# The limiter holds back every sound by a few milliseconds.
latency = taps[0]["onset"]
assert latency < 10, f"a tap is heard {latency} ms late"
for knock in knocks:
    assert abs(knock["onset"] - latency - knock["delay"]) < 1, f"a knock is out of time: {knock}"

for lighter, harder in itertools.pairwise(taps[:4]):
    assert harder["energy"] > lighter["energy"], f"a harder tap is no louder: {lighter}, {harder}"


def expect_of_pairs(rule, applies, holds):
    """Checks a rule on every two landings of the same heel or toe that it applies to."""
    pairs = [
        (a, b)
        for a, b in itertools.permutations(landings, 2)
        if a["source"] == b["source"] and applies(a, b)
    ]
    assert len({a["source"] for a, _ in pairs}) == 4, f"not tried on each heel and toe: {rule}"
    for a, b in pairs:
        assert holds(a, b), f"it's false that {rule}: {a}, {b}"


expect_of_pairs(
    "a harder landing is louder and brighter",
    lambda a, b: a["force"] > b["force"] + 0.15 and abs(a["x"] - b["x"]) < 15,
    lambda a, b: a["energy"] > 1.1 * b["energy"] and a["highness"] > 1.02 * b["highness"],
)
expect_of_pairs(
    "a landing nearer the tip is deeper",
    lambda a, b: a["x"] > b["x"] + 40 and abs(a["force"] - b["force"]) < 0.03,
    lambda a, b: a["highness"] < 0.98 * b["highness"],
)
expect_of_pairs(
    "a landing further right is heard further right",
    lambda a, b: a["x"] > b["x"] + 40,
    lambda a, b: a["rightward"] > 1.05 * b["rightward"],
)

with open_page("frames.js", "studio.js") as tab:
    tab.run("untilDrawn()")
    tab.press("a")
    with_tune = tab.run("measureKnocks()")

assert len(with_tune) == 1, "the tune adds a knock of its own"
assert with_tune[0]["energy"] > 1.05 * taps[0]["energy"], "the tune is inaudible"


def counted_in(frames):
    """Records a Tick, and at once plays it with a count. Every note falls with that first Tick."""
    with open_page("frames.js", "studio.js") as tab:
        tab.run("untilDrawn()")
        until_dances_load(tab)
        record_a_tap(tab, "a")
        tab.run("flipSwitch('Count me in')")
        play_first_dance(tab)
        for _ in range(frames):
            tab.run("giveFrame(50)")
        return tab.run("measureKnocks()")


count = counted_in(40)
assert len(count) == 5, f"a count has {len(count) - 1} knocks"
for knock in count:
    assert abs(knock["energy"] / taps[0]["energy"] - 1) < 0.01, f"not a Tick alone: {knock}"
assert counted_in(41)[0]["energy"] > 1.05 * taps[0]["energy"], "the tune is lost after a count"
