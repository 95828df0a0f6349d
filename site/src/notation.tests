import test_tabs { BrowserTab, becomes_true, css, open_tab, wait }
import ./listening { FakeSpeaker, footfalls_heard }
import ./speaker { Speaker }

with test_tabs, Speaker = FakeSpeaker {}

// What each caption should say under its name, when the left foot leads.
const meanings: List<(Text, Text)> = [
  ("Running shuffle!", "left toe, right toe, left toe, right toe"),
  ("Toe shuffle!", "left toe, left toe, right toe"),
  ("Heel shuffle!", "left heel, left heel, right heel"),
  ("Rocking roll!", "left toe, left heel, right toe, right heel"),
  ("Walking roll!", "left heel, left toe, right heel, right toe"),
  ("Cramp roll!", "left toe, right toe, left heel, right heel"),
  ("Heel kick!", "left heel, left flies forward"),
  ("Slap kick!", "left heel, left toe, left flies forward"),
  ("Mule kick!", "left toe, left flies back"),
]

fn mirrored(words: Str) -> Text {
  words.replace("left", "*").replace("right", "left").replace("*", "right")
}

fn drum(tab: BrowserTab, beat: Int) {
  tab.press(["f", "s", "d"][beat % 3])
  wait(350ms)
}

test "each caption spells out its step's pattern, and is the last step on the tape" {
  set_time_limit(120s)
  tab = open_tab("/")
  var seen = Set<Text>()
  for beat in 0..40 {
    drum(tab, beat)
    [title] = tab.texts(css("#caption strong")) else continue
    name = if title.cut_text(" ×") is (step, some(_)) { "{step}!" } else { title }
    words = tab.texts(css("#caption span")).join(", ")
    expect meanings.has((name, words)) or meanings.has((name, mirrored(words)))
    expect tab.texts(css("#tape small")).last() == name.strip_suffix("!")
    seen.add(name)
  }

  expect seen.size >= 3
  expect becomes_true(8s, () => tab.count(css("#caption strong")) == 0)
}

// The captions that are due for these steps, each of which has the frame that it was first seen in.
fn captions_for(steps: [(Text, Int)], frame: Int, lifetime: Int) -> List<Text> {
  var runs = List<(Text, Int, Int)>()
  for (name, seen) in steps {
    var count = 1
    if runs.last() is some((earlier, times, end)) and earlier == name and seen - end <= lifetime {
      count += times
      _ = runs.pop()
    }

    runs.push((name, count, seen))
  }

  var titles = List<Text>()
  for (name, count, end) in reverse runs {
    if titles.size == 3 or frame - end >= lifetime { break }
    titles.push(
      if count > 1 { "{name} ×{count}" } else if titles.is_empty() { "{name}!" } else { name }
    )
  }

  titles
}

test "in every frame, the captions are the latest three runs of the steps on the tape" {
  set_time_limit(120s)
  tab = open_tab("/")
  tab.set_frame_rate(20)
  for _ in 0..3 { tab.press("up") }
  var steps = List<(Text, Int)>(), seen = Set<Text>(), most = 0
  for frame in 0..160 {
    if frame < 70 and frame % 8 == 0 { tab.press("s") }
    wait(50ms)
    for name in tab.texts(css("#tape small"))[steps.size..] { steps.push((name, frame)) }
    shown = tab.texts(css("#caption strong, #caption small"))
    expect shown == captions_for(steps, frame, 40)
    for title in shown { seen.add(title) }
    most = max(most, shown.size)
  }

  expect most == 3 and seen.has("Toe shuffle ×2") and tab.count(css("#caption strong")) == 0
}

test "the tape lists the footfalls that were heard, in order" {
  tab = open_tab("/")
  for beat in 0..4 { drum(tab, beat) }
  heard =
    footfalls_heard().filter_map(blow => if blow.source is :foot(sole) { some(sole) } else { none })
  expect heard.size > 8
  expect tab.texts(css("#tape .heel, #tape .toe"))
    == heard.map(sole => sole.part.name.first_bytes(1).upper_ascii())
  expect tab.texts(css("#tape .left.heel, #tape .left.toe"))
    == heard
      .filter(sole => sole.side == :left)
      .map(sole => sole.part.name.first_bytes(1).upper_ascii())
}
