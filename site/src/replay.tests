// Playing a dance again, once or in a loop.
import test_tabs { BrowserTab, css, wait }
import ./driving { jig, open_slowly, open_with_dances, record, record_a_tap }
import ./listening { FakeSpeaker, Log, knocks_heard, melody_heard, next_taps, taps_heard }
import ./reading { book, hint, listed, playing, sign, stance, steps_begun_after }
import ./rules/contact { Tap }
import ./speaker { Speaker }

with test_tabs, Speaker = FakeSpeaker {}

const thumps = [("f", 400ms); 6]

// The tape's latest entries, which between them hold this many contacts.
fn tape_of(tab: BrowserTab, contacts: Int) -> List<Text> {
  var entries = List<Text>(), left = contacts
  while left > 0 {
    entry = "#tape li:nth-last-child({entries.size + 1})"
    left -= tab.count(css("{entry} :is(.heel, .toe)"))
    entries += tab.texts(css(entry))
  }

  expect left == 0
  entries
}

test "a dance recorded in mid swing replays exactly from rest, from a kick and after a reload" {
  set_time_limit(240s)
  tab = open_slowly()
  for _ in 0..12 {
    tab.press("f")
    wait(400ms)
  }

  tab.press("r")
  var first = Log()
  for beat in 0..25 {
    tab.press(["f", "a", "d", "s", "f"][beat % 5])
    first.listen(3)
    tab.press(["up", "left", "down", "left", "right"][beat / 5])
    first.listen(5)
  }

  tab.press("r")
  (tape, last_stance) = (tab.texts(css("#tape li")).reversed()[..20], stance(tab))
  expect listed(tab) == ["Dance 1"] and first.knocks.size > 80
  for before in 0..3 {
    if before == 0 { wait(6s) }
    if before == 1 {
      tab.click("Show me the heel kick")
      wait(1850ms)
    }

    if before == 2 { tab.reload() }
    frame = [20, 10, 50][before]
    tab.set_frame_rate(1000 / frame)
    wait(100ms)
    counts = book(tab)
    var again = Log()
    tab.click("Play Dance 1")
    again.listen(10000 / frame, frame: frame)
    expect again.knocks == first.knocks and hint(tab) == playing
    expect tab.texts(css("#tape li")).reversed()[..20] == tape and stance(tab) == last_stance
    wait(50ms)
    expect hint(tab) == "" and book(tab) == counts and stance(tab) == last_stance
  }
}

test "a replay names as many steps as the list says, and none of them began before it" {
  set_time_limit(120s)
  tab = open_slowly()
  tab.click("Keep the beat")
  wait(50ms * each(20..24))
  tab.click("Keep the beat")
  tab.press("r")
  var first = Log()
  for _ in 0..8 {
    tab.press("d")
    first.listen(7)
  }

  tab.press("r")
  contacts = first.knocks.count(((_, blow)) => blow.source is :foot(_))
  tape = tape_of(tab, contacts)
  steps = tape.count(entry => entry.char_count() > 1)
  expect steps > 0
    and tab.texts(css("#dances li p")) == ["0:02 · {steps.with_noun("step", "steps")}"]
  tab.click("Play Dance 1")
  wait(2800ms)
  expect tape_of(tab, contacts) == tape
}

test "two minutes of a kept beat and a moving stick end at 2:00, and replay after a reload" {
  set_time_limit(600s)
  tab = open_slowly()
  tab.type("Tempo", "220")
  tab.click("Record")
  tab.click("Keep the beat")
  start = knocks_heard().size
  for turn in 0..120 {
    tab.press(["up", "left", "down", "right"][turn / 3 % 4])
    wait(1s)
  }

  danced = knocks_heard()[start..]
  expect sign(tab) == "Kept as Dance 1" and tab.has_text(css("#dances li"), "2:00 · ")
  wait(1s)
  expect taps_heard().size == 445 and tab.is_checked("Keep the beat")

  tab.reload()
  wait(100ms)
  restart = knocks_heard().size
  tab.click("Play Dance 1")
  wait(120s)
  expect knocks_heard()[restart..] == danced
}

test "a loop comes round a beat after the last tap, and the tune goes on" {
  set_time_limit(120s)
  tab = open_slowly()
  record(tab, jig)
  recorded_tune = melody_heard()
  var log = Log()
  tab.click("Loop Dance 1")
  log.listen(108)
  expect log.taps().map(((moment, _)) => moment)
    == [0, 400, 800, 1400, 1800, 2200, 2600, 3200, 3600, 4000, 4400, 5000]
  expect taps_heard()[4..] == [0; 3].flat_map(_ => [Tap.thump, :tick, :pat, :rap])

  // The fifth beat of the tune is "edd".
  expect melody_heard()[recorded_tune.size..][..recorded_tune.size + 3]
    == recorded_tune + [76, 74, 74]
  expect hint(tab) == playing
}

test "a replay turns off the kept beat, leaves the player's own alone, and can be stopped halfway" {
  set_time_limit(120s)
  tab = open_slowly()
  record(tab, thumps)
  tab.type("Tempo", "100")
  tab.press("a")
  tab.click("Keep the beat")
  tab.click("Play Dance 1")
  expect not tab.is_checked("Keep the beat") and tab.value("Tempo") == "100"
  wait(500ms)
  tab.point_at(css("#stage"), 900.0, 50.0)
  tab.hover(css("h1"))
  wait(400ms)
  expect hint(tab) == playing and tab.is_visible("Flat-footed, upright")

  (place, heard) = (tab.attribute(css("#doll .leg.left .tip"), "transform"), knocks_heard().size)
  tab.click("Stop")
  expect tab.attribute(css("#doll .leg.left .tip"), "transform") == place
  wait(5s)
  expect knocks_heard().size > heard and taps_heard()[7..] == [:thump, :thump, :thump]
  var log = Log()
  log.listen(20)
  expect log.knocks == []

  tab.click("Keep the beat")
  log.listen(30)
  expect log.taps() == [(1000, :tick), (1600, :tick), (2200, :tick)]
}

test "a tap takes over a replay, and the book counts the steps that begin from then on" {
  set_time_limit(120s)
  tab = open_slowly()
  record(tab, thumps)
  tab.click("Clear")
  tab.click("Clear it")
  tab.reload()
  wait(100ms)
  tab.click("Play Dance 1")
  wait(1900ms + 50ms * each(0..4))
  expect tab.count(css("#tape small")) > 0 and tab.is_visible("0 of 9 danced")
  marks = tab.count(css("#tape .mark"))
  for _ in 0..7 {
    tab.press("s")
    wait(400ms)
  }

  own = steps_begun_after(tab, marks).size
  counts = tab.texts(css("aside h4 small")).filter_map(count => count.replace("×", "").to_int())
  expect own > 0 and counts.sum() == own and hint(tab) == ""
}

test "whatever ends a demonstration ends a loop, and so does Record" {
  set_time_limit(120s)
  tab = open_slowly()
  record_a_tap(tab)
  tab.press("s")
  tab.click("Loop Dance 1")
  wait(600ms)
  expect hint(tab) == playing and taps_heard() == [:thump, :pat, :thump, :thump]
  each(
    tab.click("Stop"),
    tab.press("a"),
    tab.press("up"),
    tab.press("r"),
    tab.type("Tempo", "100"),
    tab.click("Keep the beat"),
    tab.click("Show me the heel kick"),
  )
  wait(1s)
  expect taps_heard().count(tap => tap == :thump) == 3 and hint(tab) != playing
}

test "Play keeps the recording that it interrupts, and a replay waits while its tab is hidden" {
  tab = open_slowly()
  record(tab, thumps)
  tab.press("r")
  tab.press("a")
  tab.click("Play Dance 1")
  wait(100ms)
  tab.hide()
  wait(10s)
  expect listed(tab) == ["Dance 2", "Dance 1"] and sign(tab) == ""
  expect taps_heard()[6..] == [:tick, :thump] and hint(tab) == playing
}

test "a replay forgets the taps that missed him before it, and then tells of its own" {
  tab = open_slowly()
  for _ in 0..7 { tab.press("up") }
  wait(3s)
  record(tab, [("a", 0s)])
  wait(2s)
  expect hint(tab) == "Lower him to reach the plank."
  tab.click("Play Dance 1")
  wait(500ms)
  expect hint(tab) == ""
  wait(600ms)
  expect hint(tab) == "Lower him to reach the plank."
}

test "a loop takes the place of a demonstration or another loop, and only its row is marked" {
  tab = open_with_dances(1)
  record_a_tap(tab, key: "s")
  marked = css(".showing :is(h3, h4)")
  tab.click("Show me the toe shuffle")
  expect tab.texts(marked) == ["Toe shuffle"]
  for (name, finger) in [("Dance 1", Tap.thump), ("Dance 2", :pat)] {
    tab.click("Loop {name}")
    expect next_taps(1200ms) == [finger, finger, finger] and tab.texts(marked) == [name]
  }

  tab.click("Stop")
  expect tab.texts(marked) == []
}
