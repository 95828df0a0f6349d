#!/usr/bin/env python3
"""Starts a dance, puts each of the page's controls under the pointer, and presses again."""
import contextlib
import itertools
import sys
import time

sys.dont_write_bytecode = True
from support.chromium import open_page
from support.dances import button, record_a_tap, until_dances_load

STARTERS = ["Play Dance 1", "Loop Dance 1", "Show me the toe shuffle"]
CONTROLS = "document.querySelectorAll('#stage, main :is(button, input, label)')"

# Slides the page until a control's middle is at this place in the window.
SLIDE = """(control, { x, y }) => {
  const main = document.querySelector("main");
  main.style.translate = "";
  const box = control.getBoundingClientRect();
  main.style.translate = `${x - box.x - box.width / 2}px ${y - box.y - box.height / 2}px`;
}"""

# All that a press could change. He gets no frames, so none of it changes by itself.
STATE = """new Promise(resolve => setTimeout(resolve, 40)).then(() => ({
  words: [...document.querySelectorAll(".instrument, #dances, aside")].map(part => part.innerText),
  stage: document.querySelector("#stage").innerHTML,
  fields: [...document.querySelectorAll("input")].map(field => [field.value, field.checked]),
  dialogs: document.querySelectorAll("dialog[open]").length,
  focus: document.activeElement.ariaLabel,
  selection: String(getSelection()),
}))"""

STALL = "() => { for (const end = Date.now() + 1000; Date.now() < end; ); }"

# Chromium makes no click of some touches that come quickly in one place, so the trials take turns.
places = itertools.cycle([{"x": 200, "y": 300}, {"x": 400, "y": 300}])


def press(send, has_touch, place, moment, count):
    """Each event says when it happened, so a slow machine changes nothing."""
    if has_touch:
        for kind, fingers in [("touchStart", [place]), ("touchEnd", [])]:
            send("Input.dispatchTouchEvent", type=kind, touchPoints=fingers, timestamp=moment)
    else:
        mouse = {"button": "left", "clickCount": count, "timestamp": moment, **place}
        for kind in ["mousePressed", "mouseReleased"]:
            send("Input.dispatchMouseEvent", type=kind, **mouse)


@contextlib.contextmanager
def page_with_a_dance(has_touch):
    with open_page("frames.js") as tab:
        tab.send("Emulation.setTouchEmulationEnabled", enabled=has_touch)
        until_dances_load(tab)
        record_a_tap(tab)
        tab.run("untilShown('#dances li')")
        yield tab


for has_touch in [False, True]:
    with page_with_a_dance(has_touch) as tab:
        tab.run("untilShown('#recording:not(:has(span))')")  # "Kept as" goes by itself.
        controls = [f"{CONTROLS}[{index}]" for index in range(tab.run(f"{CONTROLS}.length"))]
        moments = itertools.count(time.time())
        for (control, starter), moment in zip(itertools.product(controls, STARTERS), moments):
            place = next(places)
            tab.run(f"({SLIDE})({button(starter)}, {place})")
            press(tab.send, has_touch, place, moment, 1)
            tab.run("untilShown('.showing')")
            tab.run(f"({SLIDE})({control}, {place})")
            before = tab.run(STATE)
            press(tab.send, has_touch, place, moment + 0.15, 2)
            changed = [part for part, now in tab.run(STATE).items() if now != before[part]]
            name = tab.run(f"{control}.ariaLabel ?? {control}.textContent")
            assert not changed, f"after {starter}, a press on {name!r} changed {changed}"
            tab.run("document.querySelector('#prompt button').click()")

    # The page is busy for a second, from the start or the end of the first press.
    for event in ["pointerdown", "click"]:
        with page_with_a_dance(has_touch) as tab:
            place = next(places)
            tab.run(f"({SLIDE})({button(STARTERS[2])}, {place})")
            tab.run(f"addEventListener('{event}', {STALL}, {{ once: true }})")
            moment = time.time()
            press(tab.start, has_touch, place, moment, 1)
            time.sleep(0.15)
            press(tab.start, has_touch, place, moment + 0.15, 2)
            time.sleep(1.5)
            hint = tab.run("untilShown('#prompt p:not(:empty)')")
            assert hint == "Tap to take over.", f"a page that's busy at {event} says: {hint}"
