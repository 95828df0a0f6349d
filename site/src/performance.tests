import test_tabs { BrowserTab, css, open_tab, wait }
import ./listening { FakeSpeaker, footfalls_heard, knocks_heard, taps_heard }
import ./reading { drawn_at }
import ./rules/geometry { Point }

with test_tabs, Speaker = FakeSpeaker {}

test "each key of either hand sounds its own finger, once however long it's held" {
  tab = open_tab("/")
  for key in ["a", "s", "d", "shift+f", "j", "k", "l", ";", "g", "ctrl+a"] { tab.press(key) }
  tab.key_down("s")
  tab.key_repeat("s")
  tab.key_up("s")
  expect taps_heard() == [:tick, :pat, :rap, :thump, :thump, :rap, :pat, :tick, :pat]
}

test "a pad sounds once whether it's clicked, touched or pressed by Enter, as does the stage" {
  tab = open_tab("/")
  tab.click("Pat")
  tab.tap("Thump")
  tab.press_in("Tick", "enter")
  tab.click(css("#stage"))

  // A finger on the stage is only there to move him.
  tab.tap(css("#stage"))
  expect taps_heard() == [:pat, :thump, :tick, :rap]
}

test "one tap sets his feet clattering, and then all goes quiet" {
  tab = open_tab("/")
  wait(5s)
  before = footfalls_heard().size
  tab.press("d")
  wait(5s)
  after = knocks_heard().size
  expect footfalls_heard().size >= before + 4
  wait(5s)
  expect knocks_heard().size == after
}

fn toes(tab: BrowserTab) -> List<Point> {
  ["left", "right"].map(side => drawn_at(tab, ".leg.{side} .tip", 40.0, 20.0))
}

test "left crouching and leaning forward, he stays put for two minutes, and then dances at once" {
  set_time_limit(240s)
  tab = open_tab("/")
  tab.set_frame_rate(20)
  wait(3800ms)
  for key in List.filled(4, "down") + List.filled(8, "right") {
    wait(200ms)
    tab.press(key)
  }

  wait(5s)
  (tape, places, heard) = (tab.texts(css("#tape li")), toes(tab), footfalls_heard().size)
  wait(115s)
  expect tab.texts(css("#tape li")) == tape and footfalls_heard().size == heard
  expect toes(tab) == places

  tab.press("f")
  wait(300ms)
  expect footfalls_heard().size > heard and toes(tab) != places
}

test "while he's lifted high, only the taps are heard" {
  tab = open_tab("/")
  for _ in 0..10 { tab.press("up") }
  wait(1s)
  before = knocks_heard().size
  for _ in 0..5 {
    tab.press("f")
    wait(300ms)
  }

  expect knocks_heard().size == before + 5
}

test "the page keeps the beat at the chosen tempo, with the finger that was used last" {
  tab = open_tab("/")
  tab.type("Tempo", "120")
  tab.click("Keep the beat")
  wait(1300ms)
  tab.press("a")
  wait(1200ms)
  tab.click("Keep the beat")
  wait(2s)
  expect taps_heard() == [:rap, :rap, :rap, :tick, :tick, :tick]
}

test "a hidden tab doesn't save up beats for when it's shown again" {
  tab = open_tab("/")
  tab.click("Keep the beat")
  wait(100ms)
  tab.hide()
  wait(1m)
  tab.show()
  wait(100ms)
  expect taps_heard() == [:rap]
}

test "a tab that's hidden in mid dance doesn't knock when it's shown again" {
  set_time_limit(120s)
  tab = open_tab("/")
  tab.set_frame_rate(20)
  wait(each(0s, 5s))
  each(tab.press("f"), tab.press("down"))
  wait(each(0ms, 100ms, 600ms))
  tab.hide()
  wait(5s)
  heard = footfalls_heard().size
  wait(1m)
  tab.show()
  wait(2s)
  expect footfalls_heard().size == heard
  expect heard > 0 and tab.count(css("#tape .heel, #tape .toe")) == heard
}

test "on the tempo slider the arrow keys set the tempo, and the letters still drum" {
  tab = open_tab("/")
  for key in ["right", "right", "right", "s"] { tab.press_in("Tempo", key) }
  expect tab.is_visible("145 bpm") and tab.is_visible("Flat-footed, upright")
  expect taps_heard() == [:pat]
}
