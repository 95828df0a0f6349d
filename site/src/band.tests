import test_tabs { open_tab, wait }
import ./driving { open_slowly }
import ./listening { FakeSpeaker, knocks_heard, melody_heard, taps_heard }
import ./speaker { Speaker }

with test_tabs, Speaker = FakeSpeaker {}

test "knocks that fall in one frame keep their spacing" {
  tab = open_tab("/")
  tab.set_frame_rate(20)
  tab.press("f")
  wait(2s)
  delays = Speaker.knock.calls.map(call => call.args.delay)
  expect delays.all(delay => 0 <= delay < 50) and Set.of(delays).size > 4
}

test "with the sound off, nothing is heard until it's on again" {
  tab = open_tab("/")
  tab.click("Sound")
  before = knocks_heard().size
  tab.press("f")
  wait(1s)
  expect knocks_heard().size == before and melody_heard().is_empty()
  tab.click("Sound")
  tab.press("a")
  expect taps_heard() == [:tick]
}

test "a thump is heard as harder than a tick, and further out along the plank" {
  tab = open_tab("/")
  tab.press("a")
  tab.press("f")
  taps = knocks_heard().filter(blow => blow.source is :hand(_))
  expect taps.map(blow => (blow.x, blow.force.round_to(2))) == [(262.0, 0.47), (349.0, 1.0)]
}

test "the tune follows the taps and not his feet, and can be turned off by itself" {
  tab = open_tab("/")
  for beat in 0..5 {
    if beat == 3 { tab.click("Tune") }
    tab.press("d")
    wait(800ms)
  }

  expect melody_heard() == [67, 67, 69, 71, 69] and taps_heard().size == 5
}

test "twenty taps, 250 and 300 ms apart in turn, bring twenty beats of the tune" {
  set_time_limit(120s)
  tab = open_slowly()
  for tap in 0..20 {
    notes = melody_heard().size
    tab.press("f")
    expect melody_heard().size > notes
    wait(if tap % 2 == 0 { 250ms } else { 300ms })
  }
}

test "the tune holds its place while it, or all the sound, is turned off" {
  tab = open_slowly()
  switch = each("Tune", "Sound")
  for tap in 1..=5 {
    if tap is 3 | 5 { tab.click(switch) }
    tab.press("d")
    wait(500ms)
  }

  // That's G, then G A B, and then A.
  expect melody_heard() == [67, 67, 69, 71, 69]
}

test "a demonstration starts the tune from the top" {
  tab = open_slowly()
  for _ in 0..3 {
    tab.press("d")
    wait(500ms)
  }

  before = melody_heard().size
  tab.click("Watch a dance")
  wait(700ms)
  expect melody_heard()[before..] == [67, 67, 69, 71]
}
