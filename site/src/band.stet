// Decides what's heard: the knocks, and the tune that follows the taps.
import ./rules/plank { Knock }
import ./rules/timbre { Blow }
import ./rules/tune { Accompanist }
import ./speaker { Speaker }

pub var has_sound = true
pub var has_tune = true
var accompanist = Accompanist()

pub fn set_sound(is_on: Bool) { @has_sound = is_on }

pub fn set_tune(is_on: Bool) { @has_tune = is_on }

pub fn from_the_top() { @accompanist = Accompanist() }

// The speaker got just these knocks, once each and in order, with their own place, force and
// moment.
pub spec fn has_played(knocks: [Knock], start: Int) -> Bool {
  Speaker.knock.calls.size == knocks.size and every i in 0..knocks.size {
    (sent, knock) = (Speaker.knock.calls[i].args, knocks[i])
    sent.blow == Blow { source: knock.source, x: knock.x, force: knock.force }
      and sent.delay == knock.time - start
  }
}

// A frame's knocks are each delayed by how long after its `start` they fell, to keep their rhythm.
// The tune follows no tap in its first `tune_after` milliseconds.
pub fn play(knocks: [Knock], start: Int, tune_after: Int = 0) {
  claim if old @has_sound { has_played(knocks, start) } else { Speaker.knock never called }
  claim if every knock in knocks { knock.time - start < tune_after } { Speaker.note never called }

  if not @has_sound { return }
  for knock in knocks {
    delay = knock.time - start
    speaker.sound(knock, delay)
    if @has_tune and knock.source is :hand(_) and delay >= tune_after {
      for note in @accompanist.follow(knock.time) {
        Speaker.note(tune.Note { ..note, delay: delay + note.delay })
      }
    }
  }
}
