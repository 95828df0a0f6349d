import test_tabs { BrowserTab, css, wait }
import ./driving { open_slowly, open_with_dances, record, record_a_tap }
import ./listening { FakeSpeaker, footfalls_heard, taps_heard }
import ./reading { hint, listed, sign }
import ./speaker { Speaker }

with test_tabs, Speaker = FakeSpeaker {}

fn delete_in(tab: BrowserTab, name: Str) {
  tab.click("Delete {name}")
  tab.click("Delete it")
}

fn rename_in(tab: BrowserTab, name: Str, typed: Str) {
  tab.click("Rename {name}")
  tab.type("Name", typed)
  tab.press("enter")
}

test "a dance is deleted only once that's confirmed, and a new one is numbered above the rest" {
  tab = open_with_dances(3)
  tab.click("Delete Dance 2")
  tab.click("Keep it")
  expect listed(tab) == ["Dance 3", "Dance 2", "Dance 1"]
  delete_in(tab, "Dance 2")
  record_a_tap(tab)
  tab.reload()
  expect listed(tab) == ["Dance 4", "Dance 3", "Dance 1"]
}

test "typing a name plays nothing, and the name is trimmed, kept, and frees its number" {
  tab = open_with_dances(2)
  tab.click("Rename Dance 2")
  expect tab.value("Name") == "Dance 2" and tab.is_focused("Name")
  tab.type("Name", "  Fred's sad reel ")
  for key in ["left", "left", "up", "down", "down"] { tab.press(key) }
  tab.press("enter")
  expect taps_heard().size == 2
    and sign(tab) == "Kept as Fred's sad reel"
    and tab.is_visible("Flat-footed, upright")
  expect tab.is_focused("Rename Fred's sad reel")
  tab.reload()
  record_a_tap(tab)
  expect listed(tab) == ["Dance 2", "Fred's sad reel", "Dance 1"]
}

test "a blank name, or one of 41 characters, isn't taken" {
  tab = open_with_dances(1)
  rename_in(tab, "Dance 1", each("", "   ", "a".repeat(41)))
  expect tab.is_visible("A name needs 1 to 40 characters.")
  tab.click("Cancel")
  expect listed(tab) == ["Dance 1"]
}

test "a loop goes on under its new name, and after it has been deleted" {
  tab = open_with_dances(1)
  tab.click("Loop Dance 1")
  rename_in(tab, "Dance 1", "Jig")
  wait(50ms)
  expect hint(tab) == "Playing Jig. Tap to take over."
  delete_in(tab, "Jig")
  wait(1200ms)
  expect listed(tab) == [] and taps_heard().size == 4 and tab.is_visible("Stop")
  expect hint(tab) == "Playing Jig. Tap to take over."
}

test "an old step book keeps its counts, and clearing it leaves the dances" {
  tab = open_slowly()
  tab.store(:local, "plank-doll.tally", `{"counts":{"heel_shuffle":7}}`)
  record_a_tap(tab)
  tab.reload()
  expect tab.texts(css(".step-heel_shuffle small")) == ["×7"]
  tab.click("Clear")
  tab.click("Clear it")
  tab.reload()
  expect tab.is_visible("0 of 9 danced") and listed(tab) == ["Dance 1"]
}

test "two tabs that record, rename and delete at once lose nothing else" {
  (first, second) = (open_with_dances(2), open_slowly())
  second.click("Rename Dance 1")
  delete_in(first, "Dance 2")
  second.type("Name", "Jig")
  second.press("enter")
  for key in ["r", "f", "r"] {
    first.press(key)
    second.press(key)
  }

  wait(100ms)
  for tab in [first, second] {
    tab.reload()
    expect listed(tab) == ["Dance 2", "Dance 1", "Jig"]
  }
}

const refusal = "There's room for 12 dances. Delete one first, to record another."

test "with twelve dances, Record and R start nothing and say why, until one is deleted" {
  set_time_limit(120s)
  tab = open_with_dances(12)
  expect listed(tab).size == 12 and tab.count(css(".toast")) == 0
  tab.click("Loop Dance 5")
  each(tab.click("Record"), tab.press("r"))
  expect sign(tab) == "Kept as Dance 12"
    and tab.has_text(css(".toast"), refusal)
    and tab.is_visible("Stop")
  expect tab.texts(css("#dances > p")) == [refusal]
  delete_in(tab, "Dance 5")
  record_a_tap(tab)
  expect listed(tab).size == 12 and listed(tab)[0] == "Dance 13"
}

test "if two tabs each record a twelfth dance, neither is lost" {
  set_time_limit(120s)
  (first, second) = (open_with_dances(11), open_slowly())
  for key in ["r", "f", "r"] {
    first.press(key)
    second.press(key)
  }

  wait(100ms)
  first.reload()
  first.press("r")
  expect listed(first).size == 13 and sign(first) == ""
}

test "the stage says for three seconds what each dance was kept as, however it ended" {
  set_time_limit(120s)
  tab = open_with_dances(1)
  record(tab, [("f", 0s), ("a", 1s)])
  wait(2990ms)
  expect sign(tab) == "Kept as Dance 2"
  wait(10ms)
  expect sign(tab) == ""

  tab.press("r")
  tab.press("f")
  if each(false, true) { tab.hide() }
  wait(7900ms)
  expect sign(tab) == "Kept as Dance 3"
  wait(200ms)
  expect sign(tab) == ""
}

test "Record takes the place of those words, and they don't come back if nothing is recorded" {
  tab = open_with_dances(1)
  expect sign(tab) == "Kept as Dance 1"
  tab.click("Record")
  expect sign(tab) == "Waiting for a tap"
  tab.click("Stop recording")
  expect sign(tab) == ""
}

test "those words go with their dance, and another tab doesn't say them" {
  (other, tab) = (open_slowly(), open_with_dances(2))
  expect sign(tab) == "Kept as Dance 2" and sign(other) == "" and listed(other).size == 2
  delete_in(tab, "Dance 2")
  expect sign(tab) == ""
}

test "a dance that the browser won't store is said not to be saved, and still plays" {
  tab = open_with_dances(1)
  tab.set_storage_full(true)
  expect tab.count(css("#dances .alert")) == 0
  record_a_tap(tab, key: "a")
  expect sign(tab) == "Dance not saved"
  wait(1s)
  expect sign(tab) == "Dance not saved" and tab.has_text(css("#dances .alert"), "wasn't saved")

  // Another tab's save doesn't sweep it away.
  tab.set_storage_full(false)
  rename_in(open_slowly(), "Dance 1", "Jig")
  wait(100ms)
  tab.click("Play Dance 2")
  wait(100ms)
  expect taps_heard() == [:thump, :tick, :tick] and listed(tab) == ["Dance 2", "Jig"]

  // It's saved with the next change, now that there's room.
  record_a_tap(tab)
  expect sign(tab) == "Kept as Dance 3" and tab.count(css("#dances .alert")) == 0
  tab.reload()
  expect listed(tab) == ["Dance 3", "Dance 2", "Jig"]
}

test "something stored that isn't a dance is left alone, and hides no other" {
  tab = open_with_dances(1)
  tab.store_file("plank-doll.dances/odd", `{"name":"Odd"}`.bytes)
  tab.reload()
  record_a_tap(tab)
  expect listed(tab) == ["Dance 2", "Dance 1"]
    and tab.stored_file("plank-doll.dances/odd") is not none
  expect tab.count(css("#dances > p")) == 0
}

const kept_dance: [u8] = embed "kept_dance.json"

test "a stored dance that can't be made out isn't taken for no dances" {
  tab = open_slowly()
  tab.store_file("plank-doll.dances/old", kept_dance[..each(0, kept_dance.size / 2)])
  tab.reload()
  expect tab.texts(css("#dances > p"))
    == ["This browser couldn't read your dances. Reload to try again."]
}

// A dance is kept as taps, so any change to how he moves spoils those that people already have.
test "a dance that was kept by the first version that could record still plays the same" {
  tab = open_slowly()
  tab.store_file("plank-doll.dances/old", kept_dance)
  tab.reload()
  expect tab.texts(css("#dances li :is(h3, p)")) == ["Old jig", "0:03 · 2 steps"]
  wait(100ms)
  tab.click("Play Old jig")
  wait(3200ms)
  expect tab.texts(css("#tape small")) == ["Running shuffle", "Heel kick"]
  expect footfalls_heard().last()?.x == 731.3766039217566
}
