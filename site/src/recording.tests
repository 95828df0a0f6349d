// Recording a dance, and leaving the page meanwhile.
import test_tabs { BrowserTab, becomes_true, css, wait }
import ./driving { open_slowly, open_with_dances, record_a_tap }
import ./listening { FakeSpeaker, melody_heard, taps_heard }
import ./reading { book, durations, listed, sign, steps_begun_after }
import ./speaker { Speaker }

with test_tabs, Speaker = FakeSpeaker {}

const question = "Leave site?"

type Deed = record | drum | keep_beat | move_stick | watch | replay | leave_alone

fn carry_out(tab: BrowserTab, deed: Deed) {
  match deed {
    :record => tab.press("r")
    :drum => tab.press("f")
    :keep_beat => tab.press_in("Keep the beat", "space")
    :move_stick => tab.press("down")
    :watch => tab.press_in("Show me the heel kick", "enter")
    :replay => tab.press_in("Loop Dance 1", "enter")
    :leave_alone => wait(5s)
  }

  wait(50ms)
}

test "with no tap, Record waits, and nothing is kept" {
  tab = open_slowly()
  expect sign(tab) == ""
  tab.click("Record")
  wait(10s)
  tab.press("down")
  wait(500ms)
  expect sign(tab) == "Waiting for a tap"
  tab.click("Stop recording")
  expect sign(tab) == "" and listed(tab) == []
  expect tab.is_visible("None yet. Press Record, and then drum.")
}

test "six taps are timed on the stage, end by themselves at 7.5 s, and are kept" {
  tab = open_slowly()
  wait(5s)
  before = tab.count(css("#tape small"))
  tab.click("Record")
  for second in [0, 0, 1, 1, 2, 2] {
    tab.press("d")
    expect sign(tab) == "Recording 0:0{second}"
    wait(500ms)
  }

  wait(4450ms)
  expect sign(tab) == "Recording 0:07" and listed(tab) == []
  wait(50ms)
  expect sign(tab) == "Kept as Dance 1" and tab.is_visible("Record")
  steps = tab.count(css("#tape small")) - before
  expect steps > 1 and not tab.is_visible("0 of 9 danced")
  tab.reload()
  expect tab.texts(css("#dances li :is(h3, p)")) == ["Dance 1", "0:07 · {steps} steps"]
  expect not tab.is_visible("None yet. Press Record, and then drum.")
}

test "R starts and stops it once however long it's held, and the list is newest first" {
  tab = open_slowly()
  record_a_tap(tab)
  tab.key_down("r")
  tab.key_repeat("r")
  tab.key_up("r")
  tab.press("a")
  wait(1950ms)
  tab.press("shift+r")
  tab.press("ctrl+r")
  expect listed(tab) == ["Dance 2", "Dance 1"] and durations(tab) == ["0:01", "0:00"]
  expect sign(tab) == "Kept as Dance 2"
}

test "Record ends a demonstration, and a demonstration ends a recording" {
  tab = open_slowly()
  tab.click("Watch a dance")
  wait(200ms)
  tab.click("Record")
  wait(1s)
  expect taps_heard() == [:rap] and sign(tab) == "Waiting for a tap"
  tab.press("a")
  wait(1s)
  tab.click("Show me the mule kick")
  wait(1s)
  expect sign(tab) == "Kept as Dance 1" and durations(tab) == ["0:01"]
}

test "a demonstration or a replay calls off a recording that's waiting for a tap" {
  set_time_limit(120s)
  tab = open_with_dances(1)
  tab.press("r")
  expect sign(tab) == "Waiting for a tap"
  tab.click(each("Watch a dance", "Loop Dance 1"))
  expect sign(tab) == "" and tab.texts(css(".record")) == ["Record"]
  wait(1s)
  tab.press("f")
  wait(6s)
  expect listed(tab) == ["Dance 1"]
}

test "after a replay, neither Record nor the stick starts the player's turn, but a kept beat does" {
  set_time_limit(120s)
  tab = open_slowly()
  wait(5s)
  record_a_tap(tab)
  wait(5s)
  tab.click("Loop Dance 1")
  wait(1s)
  tab.press("r")
  (counts, marks) = (book(tab), tab.count(css("#tape .mark")))
  for _ in 0..3 {
    for (key, pause) in [("up", 400ms), ("down", 800ms)] {
      for _ in 0..10 { tab.press(key) }
      wait(pause)
    }
  }

  expect steps_begun_after(tab, marks) != []
  expect book(tab) == counts and sign(tab) == "Waiting for a tap"
  tab.click("Keep the beat")
  expect becomes_true(3s, () => book(tab) != counts) and sign(tab).starts_with("Recording 0:0")
}

test "the tune starts from the top at a recording's first tap, by hand or by a kept beat" {
  tab = open_slowly()
  for key in ["d", "r", "r", "d", "r"] {
    tab.press(key)
    wait(300ms)
  }

  expect melody_heard() == [67, 67, 69, 71]
  each(tab.press("d"), tab.click("Keep the beat"))
  wait(100ms)
  expect melody_heard() == [67, 67, 69, 71, 67] and sign(tab) == "Recording 0:00"
}

test "a recording in a hidden tab ends and is kept without waiting to be shown" {
  (tab, other) = (open_slowly(), open_slowly())
  tab.press("r")
  tab.press("f")
  tab.hide()
  wait(6s)
  expect durations(other) == ["0:05"]
}

test "the browser asks before a reload loses a recording, by hand or by a kept beat" {
  tab = open_slowly()
  tab.click("Record")
  if each(false, true) { tab.click("Keep the beat") } else { tab.press("f") }
  wait(2s)
  tab.reload()
  expect tab.browser_messages() == [question]
}

test "whatever is done next in a recording, the browser asks just if leaving loses a dance" {
  set_time_limit(240s)
  tab = open_with_dances(1)
  var dances_begun = 1
  for deed in [
    Deed.record,
    each(Deed.move_stick, :drum, :keep_beat),
    Deed.all[each(0..Deed.all.size)],
  ] {
    was_running = sign(tab).starts_with("Recording")
    carry_out(tab, deed)
    if sign(tab).starts_with("Recording") and not was_running { dances_begun += 1 }
  }

  tab.reload()
  expect tab.browser_messages().has(question) == (listed(tab).size < dances_begun)
}

test "the browser doesn't ask on a fresh page, before a first tap, after a save or in a replay" {
  tab = open_slowly()
  for deed in [Deed.record, :drum, :record, :replay][..each(0, 1, 3, 4)] { carry_out(tab, deed) }

  tab.reload()
  expect tab.browser_messages() == []
}
