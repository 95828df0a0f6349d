import test_tabs { BrowserTab, becomes_true, css, open_tab, wait }
import ./listening { FakeSpeaker, footfalls_heard }
import ./speaker { Speaker }

with test_tabs, Speaker = FakeSpeaker {}

// What each caption should say under its name, when the left foot leads.
const meanings: List<(Text, Text)> = [
  ("Running shuffle!", "left toe, right toe, left toe, right toe"),
  ("Toe shuffle!", "left toe, left toe, right toe"),
  ("Heel shuffle!", "left heel, left heel, right heel"),
  ("Rocking roll!", "left toe, left heel, right toe, right heel"),
  ("Walking roll!", "left heel, left toe, right heel, right toe"),
  ("Cramp roll!", "left toe, right toe, left heel, right heel"),
  ("Heel kick!", "left heel, left flies forward"),
  ("Slap kick!", "left heel, left toe, left flies forward"),
  ("Mule kick!", "left toe, left flies back"),
]

fn mirrored(words: Str) -> Text {
  words.replace("left", "*").replace("right", "left").replace("*", "right")
}

fn drum(tab: BrowserTab, beat: Int) {
  tab.press(["f", "s", "d"][beat % 3])
  wait(350ms)
}

test "each caption spells out its step's pattern, and is the last step on the tape" {
  set_time_limit(120s)
  tab = open_tab("/")
  var seen = Set<Text>()
  for beat in 0..40 {
    drum(tab, beat)
    [name] = tab.texts(css("#caption strong")) else continue
    words = tab.texts(css("#caption span")).join(", ")
    expect meanings.has((name, words)) or meanings.has((name, mirrored(words)))
    expect tab.texts(css("#tape small")).last() == name.strip_suffix("!")
    seen.add(name)
  }

  expect seen.size >= 3
  expect becomes_true(8s, () => tab.count(css("#caption strong")) == 0)
}

test "the tape lists the footfalls that were heard, in order" {
  tab = open_tab("/")
  for beat in 0..4 { drum(tab, beat) }
  heard =
    footfalls_heard().filter_map(blow => if blow.source is :foot(sole) { some(sole) } else { none })
  expect heard.size > 8
  expect tab.texts(css("#tape .heel, #tape .toe"))
    == heard.map(sole => sole.part.name.first_bytes(1).upper_ascii())
  expect tab.texts(css("#tape .left.heel, #tape .left.toe"))
    == heard
      .filter(sole => sole.side == :left)
      .map(sole => sole.part.name.first_bytes(1).upper_ascii())
}
