#!/usr/bin/env python3
"""Records the longest dance in the built page, and replays it from the browser's real storage."""
import sys

sys.dont_write_bytecode = True
from support.chromium import open_page
from support.dances import play_first_dance, refuse_storage, until_dances_load

# Gives frames for this long, and notes how he's drawn at each second. A dance is so touchy that the
# least difference shows there. With `wanders`, the pointer moves in every frame.
DANCE = """async (seconds, frame, wanders) => {
  const stage = document.querySelector("#stage"), box = stage.getBoundingClientRect(), poses = [];
  for (let time = frame; time <= 1000 * seconds; time += frame) {
    if (wanders) stage.dispatchEvent(new PointerEvent("pointermove", {
      bubbles: true,
      clientX: box.x + box.width * (0.645 + 0.2 * Math.sin(time / 700)),
      clientY: box.y + box.width * (0.32 + 0.12 * Math.sin(time / 430)),
    }));
    await giveFrame(frame);
    if (time % 1000 === 0) poses.push(document.querySelector("#doll").outerHTML);
  }
  return poses;
}"""

with open_page("frames.js") as tab:
    tab.run("untilDrawn()")
    until_dances_load(tab)
    tab.run("flipSwitch('Sound')")
    tab.press("r")
    tab.run("flipSwitch('Keep the beat')")
    danced = tab.run(f"({DANCE})(120, 40, true)")
    assert tab.run("untilShown('#dances li p')").startswith("2:00 · ")
    assert len(set(danced)) == 120

    tab.reload_once_saved()
    tab.run("untilDrawn()")
    play_first_dance(tab)
    assert tab.run(f"({DANCE})(120, 50, false)") == danced, "the replay is another dance"

    # The kept beat was at 130 bpm, so the count lasts four times 461 ms.
    tab.run("flipSwitch('Count me in')")
    play_first_dance(tab)
    for frame in [50] * 36 + [44]:
        tab.run(f"giveFrame({frame})")
    assert tab.run(f"({DANCE})(10, 50, false)") == danced[:10], "a count changes the dance"

with open_page("frames.js", "refusals.js") as tab:
    refuse_storage(tab, "open throws")
    tab.reload_once_saved()
    tab.run("untilDrawn()")
    until_dances_load(tab)
    tab.press("r")
    tab.press("f")
    danced = tab.run(f"({DANCE})(2, 50, true)")
    tab.press("r")
    assert "wasn't saved" in tab.run("untilShown('#dances .alert')")
    play_first_dance(tab)
    assert tab.run(f"({DANCE})(2, 50, false)") == danced, "an unsaved dance doesn't play"
