// The player's tally, which the browser keeps between visits.
import storage
import ./rules/caller { Call }
import ./rules/tally { Tally }

live saved = storage.slot("plank-doll.tally", Tally {})
pub live tally = @saved.value

// The latest step that the player had never danced before.
pub var discovery: Call? = none

pub fn credit(call: Call) {
  step = call.step
  if @tally.count(step) == 0 { @discovery = call }
  @saved.change(it => it.add(step))
}

pub fn clear() { @saved.set(Tally {}) }
