import test_tabs { BrowserTab, css, wait }
import ./driving { open_slowly, record, record_a_tap }
import ./listening { FakeSpeaker, Log, knocks_heard, melody_heard, taps_heard }
import ./reading { book, count_number, durations, hint, listed, sign, stance, steps_begun_after }
import ./rules/contact { Tap }
import ./speaker { Speaker }

with test_tabs, Speaker = FakeSpeaker {}

test "with no tap, Record waits, and nothing is kept" {
  tab = open_slowly()
  expect sign(tab) == ""
  tab.click("Record")
  wait(10s)
  tab.press("down")
  wait(500ms)
  expect sign(tab) == "Waiting for a tap"
  tab.click("Stop recording")
  expect sign(tab) == "" and listed(tab) == []
  expect tab.is_visible("None yet. Press Record, and then drum.")
}

test "six taps are timed on the stage, end by themselves at 7.5 s, and are kept" {
  tab = open_slowly()
  wait(5s)
  before = tab.count(css("#tape small"))
  tab.click("Record")
  for second in [0, 0, 1, 1, 2, 2] {
    tab.press("d")
    expect sign(tab) == "Recording 0:0{second}"
    wait(500ms)
  }

  wait(4450ms)
  expect sign(tab) == "Recording 0:07" and listed(tab) == []
  wait(50ms)
  expect sign(tab) == "Kept as Dance 1" and tab.is_visible("Record")
  steps = tab.count(css("#tape small")) - before
  expect steps > 1 and not tab.is_visible("0 of 9 danced")
  tab.reload()
  expect tab.texts(css("#dances li :is(h3, p)")) == ["Dance 1", "0:07 · {steps} steps"]
  expect not tab.is_visible("None yet. Press Record, and then drum.")
}

test "R starts and stops it once however long it's held, and the list is newest first" {
  tab = open_slowly()
  record_a_tap(tab)
  tab.key_down("r")
  tab.key_repeat("r")
  tab.key_up("r")
  tab.press("a")
  wait(1950ms)
  tab.press("shift+r")
  tab.press("ctrl+r")
  expect listed(tab) == ["Dance 2", "Dance 1"] and durations(tab) == ["0:01", "0:00"]
  expect sign(tab) == "Kept as Dance 2"
}

test "Record ends a demonstration, and a demonstration ends a recording" {
  tab = open_slowly()
  tab.click("Watch a dance")
  wait(200ms)
  tab.click("Record")
  wait(1s)
  expect taps_heard() == [:rap] and sign(tab) == "Waiting for a tap"
  tab.press("a")
  wait(1s)
  tab.click("Show me the mule kick")
  wait(1s)
  expect sign(tab) == "Kept as Dance 1" and durations(tab) == ["0:01"]
}

test "the tune starts from the top at a recording's first tap, by hand or by a kept beat" {
  tab = open_slowly()
  for key in ["d", "r", "r", "d", "r"] {
    tab.press(key)
    wait(300ms)
  }

  expect melody_heard() == [67, 67, 69, 71]
  each(tab.press("d"), tab.click("Keep the beat"))
  wait(100ms)
  expect melody_heard() == [67, 67, 69, 71, 67] and sign(tab) == "Recording 0:00"
}

test "a recording in a hidden tab ends and is kept without waiting to be shown" {
  (tab, other) = (open_slowly(), open_slowly())
  tab.press("r")
  tab.press("f")
  tab.hide()
  wait(6s)
  expect durations(other) == ["0:05"]
}

const playing = "Playing Dance 1. Tap to take over."

// The tape's latest entries, which between them hold this many contacts.
fn tape_of(tab: BrowserTab, contacts: Int) -> List<Text> {
  var entries = List<Text>(), left = contacts
  while left > 0 {
    entry = "#tape li:nth-last-child({entries.size + 1})"
    left -= tab.count(css("{entry} :is(.heel, .toe)"))
    entries += tab.texts(css(entry))
  }

  expect left == 0
  entries
}

test "a dance recorded in mid swing replays exactly from rest, from a kick and after a reload" {
  set_time_limit(240s)
  tab = open_slowly()
  for _ in 0..12 {
    tab.press("f")
    wait(400ms)
  }

  tab.press("r")
  var first = Log()
  for beat in 0..25 {
    tab.press(["f", "a", "d", "s", "f"][beat % 5])
    first.listen(3)
    tab.press(["up", "left", "down", "left", "right"][beat / 5])
    first.listen(5)
  }

  tab.press("r")
  (tape, last_stance) = (tab.texts(css("#tape li")).reversed()[..20], stance(tab))
  expect listed(tab) == ["Dance 1"] and first.knocks.size > 80
  for before in 0..3 {
    if before == 0 { wait(6s) }
    if before == 1 {
      tab.click("Show me the heel kick")
      wait(1850ms)
    }

    if before == 2 { tab.reload() }
    frame = [20, 10, 50][before]
    tab.set_frame_rate(1000 / frame)
    wait(100ms)
    counts = book(tab)
    var again = Log()
    tab.click("Play Dance 1")
    again.listen(10000 / frame, frame: frame)
    expect again.knocks == first.knocks and hint(tab) == playing
    expect tab.texts(css("#tape li")).reversed()[..20] == tape and stance(tab) == last_stance
    wait(50ms)
    expect hint(tab) == "" and book(tab) == counts and stance(tab) == last_stance
  }
}

test "a replay names as many steps as the list says, and none of them began before it" {
  set_time_limit(120s)
  tab = open_slowly()
  tab.click("Keep the beat")
  wait(50ms * each(20..24))
  tab.click("Keep the beat")
  tab.press("r")
  var first = Log()
  for _ in 0..8 {
    tab.press("d")
    first.listen(7)
  }

  tab.press("r")
  contacts = first.knocks.count(((_, blow)) => blow.source is :foot(_))
  tape = tape_of(tab, contacts)
  steps = tape.count(entry => entry.char_count() > 1)
  expect steps > 0
    and tab.texts(css("#dances li p")) == ["0:02 · {steps.with_noun("step", "steps")}"]
  tab.click("Play Dance 1")
  wait(2800ms)
  expect tape_of(tab, contacts) == tape
}

test "two minutes of a kept beat and a moving stick end at 2:00, and replay after a reload" {
  set_time_limit(600s)
  tab = open_slowly()
  tab.type("Tempo", "220")
  tab.click("Record")
  tab.click("Keep the beat")
  start = knocks_heard().size
  for turn in 0..120 {
    tab.press(["up", "left", "down", "right"][turn / 3 % 4])
    wait(1s)
  }

  danced = knocks_heard()[start..]
  expect sign(tab) == "Kept as Dance 1" and tab.has_text(css("#dances li"), "2:00 · ")
  wait(1s)
  expect taps_heard().size == 445 and tab.is_checked("Keep the beat")

  tab.reload()
  wait(100ms)
  restart = knocks_heard().size
  tab.click("Play Dance 1")
  wait(120s)
  expect knocks_heard()[restart..] == danced
}

test "a loop comes round a beat after the last tap, and the tune goes on" {
  set_time_limit(120s)
  tab = open_slowly()
  record(tab, jig)
  recorded_tune = melody_heard()
  var log = Log()
  tab.click("Loop Dance 1")
  log.listen(108)
  expect log.taps().map(((moment, _)) => moment)
    == [0, 400, 800, 1400, 1800, 2200, 2600, 3200, 3600, 4000, 4400, 5000]
  expect taps_heard()[4..] == [0; 3].flat_map(_ => [Tap.thump, :tick, :pat, :rap])

  // The fifth beat of the tune is "edd".
  expect melody_heard()[recorded_tune.size..][..recorded_tune.size + 3]
    == recorded_tune + [76, 74, 74]
  expect hint(tab) == playing
}

const thumps = [("f", 400ms); 6]

test "a replay turns off the kept beat, leaves the player's own alone, and can be stopped halfway" {
  set_time_limit(120s)
  tab = open_slowly()
  record(tab, thumps)
  tab.type("Tempo", "100")
  tab.press("a")
  tab.click("Keep the beat")
  tab.click("Play Dance 1")
  expect not tab.is_checked("Keep the beat") and tab.value("Tempo") == "100"
  wait(500ms)
  tab.point_at(css("#stage"), 900.0, 50.0)
  tab.hover(css("h1"))
  wait(400ms)
  expect hint(tab) == playing and tab.is_visible("Flat-footed, upright")

  (place, heard) = (tab.attribute(css("#doll .leg.left .tip"), "transform"), knocks_heard().size)
  tab.click("Stop")
  expect tab.attribute(css("#doll .leg.left .tip"), "transform") == place
  wait(5s)
  expect knocks_heard().size > heard and taps_heard()[7..] == [:thump, :thump, :thump]
  var log = Log()
  log.listen(20)
  expect log.knocks == []

  tab.click("Keep the beat")
  log.listen(30)
  expect log.taps() == [(1000, :tick), (1600, :tick), (2200, :tick)]
}

test "a tap takes over a replay, and the book counts the steps that begin from then on" {
  set_time_limit(120s)
  tab = open_slowly()
  record(tab, thumps)
  tab.click("Clear")
  tab.click("Clear it")
  tab.reload()
  wait(100ms)
  tab.click("Play Dance 1")
  wait(1900ms + 50ms * each(0..4))
  expect tab.count(css("#tape small")) > 0 and tab.is_visible("0 of 9 danced")
  marks = tab.count(css("#tape .mark"))
  for _ in 0..7 {
    tab.press("s")
    wait(400ms)
  }

  own = steps_begun_after(tab, marks).size
  counts = tab.texts(css("aside h4 small")).filter_map(count => count.replace("×", "").to_int())
  expect own > 0 and counts.sum() == own and hint(tab) == ""
}

test "whatever ends a demonstration ends a loop, and so does Record" {
  set_time_limit(120s)
  tab = open_slowly()
  record_a_tap(tab)
  tab.press("s")
  tab.click("Loop Dance 1")
  wait(600ms)
  expect hint(tab) == playing and taps_heard() == [:thump, :pat, :thump, :thump]
  each(
    tab.click("Stop"),
    tab.press("a"),
    tab.press("up"),
    tab.press("r"),
    tab.type("Tempo", "100"),
    tab.click("Keep the beat"),
    tab.click("Show me the heel kick"),
  )
  wait(1s)
  expect taps_heard().count(tap => tap == :thump) == 3 and hint(tab) != playing
}

test "Play keeps the recording that it interrupts, and a replay waits while its tab is hidden" {
  tab = open_slowly()
  record(tab, thumps)
  tab.press("r")
  tab.press("a")
  tab.click("Play Dance 1")
  wait(100ms)
  tab.hide()
  wait(10s)
  expect listed(tab) == ["Dance 2", "Dance 1"] and sign(tab) == ""
  expect taps_heard()[6..] == [:tick, :thump] and hint(tab) == playing
}

// Opens the page with this dance kept, and Count me in turned on.
fn with_count(taps: [(Str, Duration)]) -> BrowserTab {
  tab = open_slowly()
  record(tab, taps)
  tab.click("Count me in")
  tab
}

const jig = [("f", 400ms), ("a", 400ms), ("s", 600ms), ("d", 2600ms)]

const counted_jig = [
  (0, Tap.tick),
  (400, :tick),
  (800, :tick),
  (1200, :tick),
  (1600, :thump),
  (2000, :tick),
  (2400, :pat),
  (3000, :rap),
]

test "Play is counted in with four knocks and four numbers, and then the dance is the same" {
  set_time_limit(240s)
  tab = with_count(jig)
  (danced, counts) = (knocks_heard(), book(tab))
  first_tap = danced.find_where(blow => blow.source is :hand(_)) else panic("there was no tap")
  frame = each(50, 10)
  tab.set_frame_rate(1000 / frame)
  wait(100ms)
  var log = Log()
  tab.click("Play Dance 1")
  while log.now < 5600 {
    expect count_number(tab) == if log.now < 1600 { "{log.now / 400 + 1}" } else { "" }
    expect tab.is_visible("Lifted high, upright") == (log.now < 1600) and hint(tab) == playing
    log.listen(1, frame: frame)
  }

  expect log.taps() == counted_jig
  expect log.knocks[4..].map(((_, blow)) => blow) == danced[first_tap..]
  log.listen(1, frame: frame)
  expect hint(tab) == "" and durations(tab) == ["0:04"] and book(tab) == counts
}

test "a loop is counted in once, and the tune starts with its first tap and goes on" {
  set_time_limit(120s)
  tab = with_count(jig)
  (tune, notes) = (melody_heard(), Speaker.note.calls.size)
  var log = Log()
  tab.click("Loop Dance 1")
  log.listen(32)
  expect Speaker.note.calls.size == notes
  log.listen(1)
  expect Speaker.note.calls[notes].args.note.delay == 0
  while log.now < 5250 {
    expect count_number(tab) == ""
    log.listen(1)
  }

  expect log.taps()
    == counted_jig[..] + [(3400, :thump), (3800, :tick), (4200, :pat), (4800, :rap), (5200, :thump)]
  expect melody_heard()[tune.size..][..tune.size + 3] == tune + [76, 74, 74]
}

test "a single tap is counted in at the usual beat, and a slow dance at a beat a second" {
  set_time_limit(120s)
  is_slow = each(false, true)
  tab = with_count(if is_slow { [("f", 3s), ("f", 1s)][..] } else { [("f", 1s)][..] })
  var log = Log()
  tab.click("Play Dance 1")
  log.listen(170)
  expect log.taps().map(((moment, _)) => moment)
    == if is_slow { [0, 1000, 2000, 3000, 4000, 7000][..] } else { [0, 500, 1000, 1500, 2000][..] }
}

test "whatever ends a replay ends its count" {
  set_time_limit(240s)
  tab = with_count(jig)
  tab.click("Play Dance 1")
  wait(600ms)
  expect hint(tab) == playing and count_number(tab) == "2" and taps_heard()[4..] == [:tick, :tick]
  each(
    tab.click("Stop"),
    tab.press("s"),
    tab.click("Record"),
    tab.press("up"),
    tab.type("Tempo", "100"),
    tab.click("Keep the beat"),
    tab.click("Show me the heel kick"),
  )
  expect count_number(tab) == "" and hint(tab) != playing
  wait(2s)
  expect not taps_heard()[6..].any(tap => tap is :tick | :thump) and count_number(tab) == ""
}

test "a count that's cut short lowers him to the dance's stance, and the next tap has its tune" {
  set_time_limit(120s)
  tab = open_slowly()
  for key in ["down", "down", "down", "left", "left"] { tab.press(key) }
  wait(100ms)
  record_a_tap(tab)
  for _ in 0..9 { tab.press("up") }
  tab.click("Count me in")
  tab.click("Play Dance 1")
  wait(1600ms)
  tab.click("Stop")
  expect tab.is_visible("Knees bent, leaning back") and hint(tab) == ""
  tab.press("s")
  expect melody_heard() == [67, 67]
}

test "Play during a count starts a new one from 1" {
  set_time_limit(120s)
  tab = with_count(jig)
  tab.click("Play Dance 1")
  wait(600ms)
  var log = Log()
  tab.click("Play Dance 1")
  expect count_number(tab) == "1" and tab.is_visible("Lifted high, upright")
  log.listen(62)
  expect log.taps() == counted_jig
}

test "the switch opens off, and is read only as Play is pressed" {
  set_time_limit(120s)
  tab = with_count(jig)
  tab.reload()
  wait(100ms)
  expect not tab.is_checked("Count me in")
  for is_counted in [false, true, false] {
    var log = Log()
    tab.click("Play Dance 1")
    expect count_number(tab) == if is_counted { "1" } else { "" }
    log.listen(12)
    tab.click("Count me in")
    log.listen(50)
    expect log.taps()
      == if is_counted {
        counted_jig[..]
      } else {
        [(0, Tap.thump), (400, :tick), (800, :pat), (1400, :rap)][..]
      }
  }
}

test "a demonstration and a recording have no count" {
  tab = with_count([("f", 1s)])
  tab.click("Watch a dance")
  wait(50ms)
  expect count_number(tab) == "" and taps_heard() == [:thump, :rap]
  tab.click("Record")
  tab.press("s")
  wait(2s)
  expect count_number(tab) == "" and sign(tab) == "Recording 0:02"
  expect taps_heard() == [:thump, :rap, :pat]
}

test "with the sound off, the numbers show and nothing is heard" {
  set_time_limit(120s)
  tab = with_count(jig)
  tab.click("Sound")
  heard = (knocks_heard(), melody_heard())
  tab.click("Play Dance 1")
  for shown in ["1", "2", "3", "4", ""] {
    expect count_number(tab) == shown
    wait(400ms)
  }

  expect (knocks_heard(), melody_heard()) == heard
}

test "only a count cuts off the notes that are still to come" {
  tab = with_count([("f", 50ms)])
  tab.click("Watch a dance")
  tab.click("Loop Dance 1")
  expect Speaker.hush.calls.size == 1
  wait(3s)
  tab.click("Count me in")
  tab.click("Play Dance 1")
  expect Speaker.hush.calls.size == 1
}

test "a count waits while its tab is hidden" {
  tab = with_count([("f", 1s)])
  tab.click("Play Dance 1")
  wait(600ms)
  tab.hide()
  wait(10s)
  tab.show()
  expect count_number(tab) == "2" and taps_heard() == [:thump, :tick, :tick]
}
