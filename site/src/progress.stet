// The player's tally, which the browser keeps between visits.
import storage
import ./rules/caller { Call }
import ./rules/tally { Tally }

live saved = storage.slot("plank-doll.tally", Tally {})
pub live tally = @saved.value

// Returns true if the player had never danced this step before.
pub fn credit(call: Call) -> Bool {
  step = call.step
  is_new = @tally.count(step) == 0
  @saved.change(it => it.add(step))
  is_new
}

pub fn clear() { @saved.set(Tally {}) }
