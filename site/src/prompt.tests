import test_tabs { becomes_true, css, open_tab, wait }
import ./driving { open_slowly, record_a_tap }
import ./listening { FakeSpeaker, footfalls_heard, next_taps, taps_heard }
import ./reading { hint, numbers }
import ./rules/contact { Tap }
import ./rules/steps { Step }
import ./speaker { Speaker }

with test_tabs, Speaker = FakeSpeaker {}

test "the welcome stays until the first tap" {
  tab = open_tab("/")
  wait(3s)
  expect tab.is_visible(css(".welcome"))
  tab.press("a")
  expect not tab.is_visible(css(".welcome"))
}

test "a lesson shows its step, and the book counts it only when the player follows the advice" {
  set_time_limit(120s)
  tab = open_tab("/")
  tab.click("Show me the heel kick")
  expect becomes_true(9s, () => tab.is_visible("Heel kick!"))
  wait(14s)
  expect tab.texts(css("#found")) == ["0 of 9 danced"]
  expect hint(tab) == "Your turn: point at the ring, and drum D at 160 bpm."
  expect tab.texts(css(".step-heel_kick p")) == ["Knees bent, leaning back · Rap at 160 bpm"]
  expect numbers(tab, "#target", "transform") == [420.0, 437.5]

  tab.point_at(css("#stage"), 420.0, 437.5)
  for _ in 0..10 {
    tab.press("d")
    wait(375ms)
  }

  expect tab.is_visible(css(".step-heel_kick.found")) and tab.count(css("#target")) == 0
}

test "the ring and its hint outlast a recording, but not the whole dance or a replay" {
  tab = open_slowly()
  your_turn = "Your turn: point at the ring, and drum F at 220 bpm."
  tab.click("Show me the mule kick")
  wait(1s)
  tab.click("Stop")
  expect tab.count(css("#target")) == 1 and hint(tab) == your_turn
  record_a_tap(tab, key: "a")
  expect tab.count(css("#target")) == 1 and hint(tab) == your_turn
  tab.click(each("Watch a dance", "Loop Dance 1"))
  tab.click("Stop")
  expect tab.count(css("#target")) == 0 and hint(tab) == ""
}

test "the arrow keys show how far from the ring they've taken him" {
  tab = open_tab("/")
  tab.press_in("Show me the heel kick", "enter")
  wait(1s)
  for _ in 0..3 { tab.press("right") }
  expect numbers(tab, "#target", "transform") == [420.0, 437.5]
  expect numbers(tab, "#aim", "transform") == [495.0, 437.5]
}

test "every lesson's ring can be reached with the arrow keys, going only by what's drawn" {
  set_time_limit(120s)
  step = Step.all[each(0..Step.all.size)]
  tab = open_tab("/")
  tab.press_in("Show me the {step.title.lower_ascii()}", "enter")
  tab.press("up")
  ring = numbers(tab, "#target", "transform")
  for axis, (less, more) in [("left", "right"), ("up", "down")] {
    for _ in 0..20 {
      way = ring[axis] - numbers(tab, "#aim", "transform")[axis]
      if way.abs() < 15.0 { break }
      tab.press(if way < 0.0 { less } else { more })
    }
  }

  aim = numbers(tab, "#aim", "transform")
  radius = numbers(tab, "#target circle:last-child", "r")[0]
  expect (aim[0] - ring[0]).hypot(aim[1] - ring[1]) < radius
}

test "the page stops drumming when it's told to, or when the player takes over" {
  tab = open_tab("/")
  tab.click("Keep the beat")
  tab.click("Show me the mule kick")
  wait(1s)
  expect tab.is_visible("Tap to take over.") and taps_heard().last() == :thump
  each(
    tab.click("Stop"),
    tab.click("Show me the mule kick"),
    tab.press("a"),
    tab.press("up"),
    tab.type("Tempo", "100"),
  )
  before = taps_heard().size
  wait(2s)
  expect taps_heard().size == before and not tab.is_visible("Tap to take over.")
}

// This holds five beats at 100 bpm, nine at 200 or ten at 220.
const a_while = 2500ms

test "a demonstration plays its own beat, and leaves the player's tempo and finger alone" {
  set_time_limit(120s)
  tab = open_tab("/")
  tab.set_frame_rate(20)
  tab.type("Tempo", "100")
  tab.press("a")
  wait(600ms)
  tab.click("Show me the mule kick")
  expect next_taps(a_while) == List.filled(10, Tap.thump)
  expect tab.value("Tempo") == "100" and tab.is_visible("100 bpm")

  if each(true, false) { tab.click("Stop") } else { wait(23s) }
  expect hint(tab) == "Your turn: point at the ring, and drum F at 220 bpm."
  wait(600ms)
  tab.click("Keep the beat")
  expect next_taps(a_while) == List.filled(5, Tap.tick)
}

test "a tap or a move of the slider that ends a demonstration sets just its own half of the beat" {
  set_time_limit(120s)
  tab = open_tab("/")
  tab.set_frame_rate(20)
  tab.type("Tempo", "100")
  tab.click("Watch a dance")
  wait(4s)
  is_tapped = each(true, false)
  if is_tapped { tab.press("s") } else { tab.type("Tempo", "200") }
  wait(600ms)
  tab.click("Keep the beat")
  expect next_taps(a_while)
    == if is_tapped { List.filled(5, Tap.pat) } else { List.filled(9, Tap.rap) }
}

test "a dance goes on while the mouse passes over the stage" {
  tab = open_tab("/")
  tab.click("Watch a dance")
  tab.point_at(css("#stage"), 900.0, 50.0)
  tab.hover(css("h1"))
  wait(1200ms)
  expect taps_heard() == [:rap, :rap, :rap] and tab.is_visible("Flat-footed, upright")
}

test "the player is told when he's held too high to dance" {
  tab = open_tab("/")
  for _ in 0..9 { tab.press("up") }
  expect tab.is_visible("Lower him to reach the plank.")
  tab.press("down")
  expect not tab.is_visible("Lower him to reach the plank.")
}

test "the player is told when his taps don't reach the doll, however hard they are" {
  tab = open_tab("/")
  for _ in 0..8 { tab.press("up") }
  wait(3s)
  for _ in 0..4 {
    tab.press("f")
    wait(400ms)
  }

  expect tab.is_visible("Lower him to reach the plank.")
}

test "that hint comes a second after the first tap that misses, and goes when a foot is met" {
  tab = open_tab("/")
  for _ in 0..7 { tab.press("up") }
  wait(3s)
  before = footfalls_heard().size
  for pause in [400ms, 400ms, 160ms] {
    tab.press("a")
    wait(pause)
    expect not tab.is_visible("Lower him to reach the plank.")
  }

  wait(80ms)
  expect tab.is_visible("Lower him to reach the plank.") and footfalls_heard().size == before
  wait(160ms)
  for _ in 0..2 {
    tab.press("f")
    wait(400ms)
  }

  expect footfalls_heard().size > before
  expect not tab.is_visible("Lower him to reach the plank.")
}

test "standing flat-footed, a light tap and a long wait bring no hint" {
  set_time_limit(120s)
  tab = open_tab("/")
  tab.set_frame_rate(20)
  wait(5s)
  tab.press("a")
  for _ in 0..20 {
    wait(500ms)
    expect not tab.is_visible("Lower him to reach the plank.")
  }
}

test "a demonstration's own hint comes before the one to lower him" {
  tab = open_tab("/")
  for _ in 0..8 { tab.press("up") }
  wait(1s)
  tab.press("a")
  expect becomes_true(2s, () => tab.is_visible("Lower him to reach the plank."))
  tab.click("Show me the toe shuffle")
  expect hint(tab) == "Tap to take over."
}
