import test_tabs { BrowserTab, css, open_tab, wait }
import ./listening { FakeSpeaker, melody_heard, taps_heard }
import ./speaker { Speaker }

with test_tabs, Speaker = FakeSpeaker {}

// At 20 frames a second, a test can tap at any multiple of 50 ms.
pub fn open_slowly() -> BrowserTab {
  tab = open_tab("/")
  tab.set_frame_rate(20)
  wait(100ms)
  tab
}

pub fn listed(tab: BrowserTab) -> List<Text> { tab.texts(css("#dances h3")) }

pub fn sign(tab: BrowserTab) -> Text { tab.texts(css("#recording")).join("") }

fn durations(tab: BrowserTab) -> List<Text> {
  tab.texts(css("#dances li p")).map(line => "{line.cut(' ').0}")
}

pub fn record_a_tap(tab: BrowserTab) {
  for key in ["r", "f", "r"] { tab.press(key) }
  wait(50ms)
}

test "with no tap, Record waits, and nothing is kept" {
  tab = open_slowly()
  expect sign(tab) == ""
  tab.click("Record")
  wait(10s)
  tab.press("down")
  wait(500ms)
  expect sign(tab) == "Waiting for a tap"
  tab.click("Stop recording")
  expect sign(tab) == "" and listed(tab) == []
  expect tab.is_visible("None yet. Press Record, and then drum.")
}

test "six taps are timed on the stage, end by themselves at 7.5 s, and are kept" {
  tab = open_slowly()
  wait(5s)
  before = tab.count(css("#tape small"))
  tab.click("Record")
  for second in [0, 0, 1, 1, 2, 2] {
    tab.press("d")
    expect sign(tab) == "Recording 0:0{second}"
    wait(500ms)
  }

  wait(4450ms)
  expect sign(tab) == "Recording 0:07" and listed(tab) == []
  wait(50ms)
  expect sign(tab) == "" and tab.is_visible("Record")
  steps = tab.count(css("#tape small")) - before
  expect steps > 1 and not tab.is_visible("0 of 9 danced")
  tab.reload()
  expect tab.texts(css("#dances li :is(h3, p)")) == ["Dance 1", "0:07 · {steps} steps"]
  expect not tab.is_visible("None yet. Press Record, and then drum.")
}

test "R starts and stops it once however long it's held, and the list is newest first" {
  tab = open_slowly()
  record_a_tap(tab)
  tab.key_down("r")
  tab.key_repeat("r")
  tab.key_up("r")
  tab.press("a")
  wait(1950ms)
  tab.press("shift+r")
  tab.press("ctrl+r")
  expect listed(tab) == ["Dance 2", "Dance 1"] and durations(tab) == ["0:01", "0:00"]
  expect sign(tab) == ""
}

test "Record ends a demonstration, and a demonstration ends a recording" {
  tab = open_slowly()
  tab.click("Watch a dance")
  wait(200ms)
  tab.click("Record")
  wait(1s)
  expect taps_heard() == [:rap] and sign(tab) == "Waiting for a tap"
  tab.press("a")
  wait(1s)
  tab.click("Show me the mule kick")
  wait(1s)
  expect sign(tab) == "" and durations(tab) == ["0:01"]
}

test "the tune starts from the top at a recording's first tap, by hand or by a kept beat" {
  tab = open_slowly()
  for key in ["d", "r", "r", "d", "r"] {
    tab.press(key)
    wait(300ms)
  }

  expect melody_heard() == [67, 67, 69, 71]
  each(tab.press("d"), tab.click("Keep the beat"))
  wait(100ms)
  expect melody_heard() == [67, 67, 69, 71, 67] and sign(tab) == "Recording 0:00"
}

test "a recording in a hidden tab ends and is kept without waiting to be shown" {
  (tab, other) = (open_slowly(), open_slowly())
  tab.press("r")
  tab.press("f")
  tab.hide()
  wait(6s)
  expect durations(other) == ["0:05"]
}
