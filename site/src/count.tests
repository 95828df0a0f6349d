// Counting a replay in.
import test_tabs { BrowserTab, wait }
import ./driving { jig, open_slowly, record, record_a_tap }
import ./listening { FakeSpeaker, Log, knocks_heard, melody_heard, taps_heard }
import ./reading { book, count_number, durations, hint, playing, sign, stance }
import ./rules/contact { Tap }
import ./speaker { Speaker }

with test_tabs, Speaker = FakeSpeaker {}

// Opens the page with this dance kept, and Count me in turned on.
fn with_count(taps: [(Str, Duration)]) -> BrowserTab {
  tab = open_slowly()
  record(tab, taps)
  tab.click("Count me in")
  tab
}

const counted_jig = [
  (0, Tap.tick),
  (400, :tick),
  (800, :tick),
  (1200, :tick),
  (1600, :thump),
  (2000, :tick),
  (2400, :pat),
  (3000, :rap),
]

test "Play is counted in with four knocks and four numbers, and then the dance is the same" {
  set_time_limit(240s)
  tab = with_count(jig)
  (danced, counts) = (knocks_heard(), book(tab))
  first_tap = danced.find_where(blow => blow.source is :hand(_)) else panic("there was no tap")
  frame = each(50, 10)
  tab.set_frame_rate(1000 / frame)
  wait(100ms)
  var log = Log()
  tab.click("Play Dance 1")
  while log.now < 5600 {
    expect count_number(tab) == if log.now < 1600 { "{log.now / 400 + 1}" } else { "" }
    expect tab.is_visible("Lifted high, upright") == (log.now < 1600) and hint(tab) == playing
    log.listen(1, frame: frame)
  }

  expect log.taps() == counted_jig
  expect log.knocks[4..].map(((_, blow)) => blow) == danced[first_tap..]
  log.listen(1, frame: frame)
  expect hint(tab) == "" and durations(tab) == ["0:04"] and book(tab) == counts
}

test "a loop is counted in once, and the tune starts with its first tap and goes on" {
  set_time_limit(120s)
  tab = with_count(jig)
  (tune, notes) = (melody_heard(), Speaker.note.calls.size)
  var log = Log()
  tab.click("Loop Dance 1")
  log.listen(32)
  expect Speaker.note.calls.size == notes
  log.listen(1)
  expect Speaker.note.calls[notes].args.note.delay == 0
  while log.now < 5250 {
    expect count_number(tab) == ""
    log.listen(1)
  }

  expect log.taps()
    == counted_jig[..] + [(3400, :thump), (3800, :tick), (4200, :pat), (4800, :rap), (5200, :thump)]
  expect melody_heard()[tune.size..][..tune.size + 3] == tune + [76, 74, 74]
}

test "a single tap is counted in at the usual beat, and a slow dance at a beat a second" {
  set_time_limit(120s)
  is_slow = each(false, true)
  tab = with_count(if is_slow { [("f", 3s), ("f", 1s)][..] } else { [("f", 1s)][..] })
  var log = Log()
  tab.click("Play Dance 1")
  log.listen(170)
  expect log.taps().map(((moment, _)) => moment)
    == if is_slow { [0, 1000, 2000, 3000, 4000, 7000][..] } else { [0, 500, 1000, 1500, 2000][..] }
}

test "whatever ends a replay ends its count" {
  set_time_limit(240s)
  tab = with_count(jig)
  tab.click("Play Dance 1")
  wait(600ms)
  expect hint(tab) == playing and count_number(tab) == "2" and taps_heard()[4..] == [:tick, :tick]
  each(
    tab.click("Stop"),
    tab.press("s"),
    tab.click("Record"),
    tab.press("up"),
    tab.type("Tempo", "100"),
    tab.click("Keep the beat"),
    tab.click("Show me the heel kick"),
  )
  expect count_number(tab) == "" and hint(tab) != playing
  wait(2s)
  expect not taps_heard()[6..].any(tap => tap is :tick | :thump) and count_number(tab) == ""
}

test "a count that's cut short lowers him to the dance's stance, and the next tap has its tune" {
  set_time_limit(120s)
  tab = open_slowly()
  for key in ["down", "down", "down", "left", "left"] { tab.press(key) }
  wait(100ms)
  record_a_tap(tab)
  for _ in 0..9 { tab.press("up") }
  tab.click("Count me in")
  tab.click("Play Dance 1")
  wait(1600ms)
  tab.click("Stop")
  expect tab.is_visible("Knees bent, leaning back") and hint(tab) == ""
  tab.press("s")
  expect melody_heard() == [67, 67]
}

test "an arrow key that cuts a count short moves him from the dance's stance" {
  tab = with_count([("f", 1s)])
  tab.click("Play Dance 1")
  wait(600ms)
  expect stance(tab) == "Lifted high, upright"
  tab.press("up")
  expect stance(tab) == "Flat-footed, upright"
}

test "Play during a count starts a new one from 1" {
  set_time_limit(120s)
  tab = with_count(jig)
  tab.click("Play Dance 1")
  wait(600ms)
  var log = Log()
  tab.click("Play Dance 1")
  expect count_number(tab) == "1" and tab.is_visible("Lifted high, upright")
  log.listen(62)
  expect log.taps() == counted_jig
}

test "the switch opens off, and is read only as Play is pressed" {
  set_time_limit(120s)
  tab = with_count(jig)
  tab.reload()
  wait(100ms)
  expect not tab.is_checked("Count me in")
  for is_counted in [false, true, false] {
    var log = Log()
    tab.click("Play Dance 1")
    expect count_number(tab) == if is_counted { "1" } else { "" }
    log.listen(12)
    tab.click("Count me in")
    log.listen(50)
    expect log.taps()
      == if is_counted {
        counted_jig[..]
      } else {
        [(0, Tap.thump), (400, :tick), (800, :pat), (1400, :rap)][..]
      }
  }
}

test "a demonstration and a recording have no count" {
  tab = with_count([("f", 1s)])
  tab.click("Watch a dance")
  wait(50ms)
  expect count_number(tab) == "" and taps_heard() == [:thump, :rap]
  tab.click("Record")
  tab.press("s")
  wait(2s)
  expect count_number(tab) == "" and sign(tab) == "Recording 0:02"
  expect taps_heard() == [:thump, :rap, :pat]
}

test "with the sound off, the numbers show and nothing is heard" {
  set_time_limit(120s)
  tab = with_count(jig)
  tab.click("Sound")
  heard = (knocks_heard(), melody_heard())
  tab.click("Play Dance 1")
  for shown in ["1", "2", "3", "4", ""] {
    expect count_number(tab) == shown
    wait(400ms)
  }

  expect (knocks_heard(), melody_heard()) == heard
}

test "only a count cuts off the notes that are still to come" {
  tab = with_count([("f", 50ms)])
  tab.click("Watch a dance")
  tab.click("Loop Dance 1")
  expect Speaker.hush.calls.size == 1
  wait(3s)
  tab.click("Count me in")
  tab.click("Play Dance 1")
  expect Speaker.hush.calls.size == 1
}

test "a count waits while its tab is hidden" {
  tab = with_count([("f", 1s)])
  tab.click("Play Dance 1")
  wait(600ms)
  tab.hide()
  wait(10s)
  tab.show()
  expect count_number(tab) == "2" and taps_heard() == [:thump, :tick, :tick]
}
