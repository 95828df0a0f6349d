import test_tabs { BrowserTab, css, open_blank_tab, open_tab, wait }
import ./listening { FakeSpeaker }
import ./reading { steps_begun_after }
import ./speaker { Speaker }

with test_tabs, Speaker = FakeSpeaker {}

fn open_with(saved: Str) -> BrowserTab {
  tab = open_blank_tab()
  tab.store(:local, "plank-doll.tally", saved)
  tab.visit("/")
  tab
}

fn dance_a_little(tab: BrowserTab) {
  for _ in 0..7 {
    tab.press("d")
    wait(330ms)
  }

  wait(3s)
}

fn expect_counts(tab: BrowserTab, danced: [Text]) {
  expect not danced.is_empty()
  expect tab.texts(css("#found")) == ["{Set.of(danced).size} of 9 danced"]
  for step in Step.all {
    times = danced.count(title => title == step.title)
    expect tab.texts(css(".step-{step.name} small")).join("")
      == if times > 0 { "×{times}" } else { "" }
  }
}

test "the book starts empty, and shows each step's pattern" {
  tab = open_tab("/")
  wait(5s)
  expect tab.texts(css("#found")) == ["0 of 9 danced"] and tab.is_disabled("Clear")
  expect tab.texts(css(".step-cramp_roll .mark")) == ["T", "T", "H", "H"]
  expect tab.texts(css(".step-cramp_roll .mark.left")) == ["T", "H"]
  expect tab.texts(css(".step-slap_kick .mark.left")) == ["H", "T", "→"]
}

test "the book counts the steps on the tape, and keeps them after a reload" {
  tab = open_tab("/")
  dance_a_little(tab)
  danced = tab.texts(css("#tape small"))
  expect_counts(tab, danced)
  tab.reload()
  expect_counts(tab, danced)
}

test "two tabs that dance at once add to one book" {
  (first, second) = (open_tab("/"), open_tab("/"))
  for _ in 0..7 {
    first.press("d")
    second.press("s")
    wait(330ms)
  }

  wait(3s)
  danced = first.texts(css("#tape small")) + second.texts(css("#tape small"))
  expect_counts(first, danced)
  expect_counts(second, danced)
}

// Takes over a demonstration after this long, and expects the book to have just the steps on the
// tape that began after that.
fn expect_only_own_steps(watching: Duration) {
  tab = open_tab("/")
  tab.set_frame_rate(20)
  tab.click("Watch a dance")
  wait(watching)
  marks = tab.count(css("#tape .mark"))
  dance_a_little(tab)
  expect_counts(tab, steps_begun_after(tab, marks))
}

test "whenever the player takes over, the book gets just the steps that begin after that" {
  set_time_limit(180s)
  expect_only_own_steps(100ms * each(0..10))
}

test "a step is called new only the first time, and then for two full seconds" {
  set_time_limit(120s)
  tab = open_with(`{"counts":{"toe_shuffle":1}}`)
  tab.set_frame_rate(20)
  tab.click("Keep the beat")
  var first_seen = Map<Text, Int>(), counts = Set<Int>()
  for frame in 0..240 {
    wait(50ms)
    for name in tab.texts(css("#tape small")) { _ = first_seen.get_or_insert(name, frame) }
    names =
      first_seen.keys().filter(name => name != "Toe shuffle" and frame - first_seen[name] < 40)
    expect tab.texts(css("#discoveries b")) == names
    expect tab.is_visible("New step") == not names.is_empty()
    counts.add(names.size)
  }

  expect first_seen.has("Toe shuffle") and counts.has(0) and counts.has(2)
}

test "a full book says so, and is cleared only once that's confirmed" {
  tab = open_with(`{"counts":{` + Step.all.map(step => "\"{step.name}\":1200").join(",") + "}}")
  expect tab.texts(css(".step-mule_kick small")) == ["×1,200"]
  tab.click("Clear")
  tab.click("Keep it")
  expect tab.texts(css("#found")) == ["All 9 danced!"]
  tab.click("Clear")
  tab.click("Clear it")
  tab.reload()
  expect tab.texts(css("#found")) == ["0 of 9 danced"]
}

test "a saved book that makes no sense is treated as empty" {
  tab = open_with(each("nonsense", `{"counts":{"moonwalk":3}}`, `{"counts":{"heel_kick":-1}}`))
  dance_a_little(tab)
  expect_counts(tab, tab.texts(css("#tape small")))
}
