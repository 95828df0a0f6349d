// Decides what's heard: the knocks, and the tune that follows the taps.
import ./rules/dance { Dance }
import ./rules/performer { Cue, Performer }
import ./rules/plank { Knock }
import ./rules/show { Events, Show }
import ./rules/timbre { Blow }
import ./rules/tune { Accompanist }
import ./speaker { Speaker }

pub var has_sound = true
pub var has_tune = true
var accompanist = Accompanist()

pub fn set_sound(is_on: Bool) { @has_sound = is_on }

pub fn set_tune(is_on: Bool) { @has_tune = is_on }

pub fn from_the_top() { @accompanist = Accompanist() }

// The speaker got just these knocks, once each and in order, with their own place, force and
// moment.
pub spec fn has_played(knocks: [Knock], start: Int) -> Bool {
  Speaker.knock.calls.size == knocks.size and every i in 0..knocks.size {
    (sent, knock) = (Speaker.knock.calls[i].args, knocks[i])
    sent.blow == Blow { source: knock.source, x: knock.x, force: knock.force }
      and sent.delay == knock.time - start
  }
}

// The speaker got just the knocks that were made between these two moments of the dance.
spec fn is_all_heard(earlier: Dance, later: Dance) -> Bool {
  earlier.history.size <= later.history.size
    and has_played(later.history[earlier.history.size..], earlier.time)
}

// Has the performer follow a cue, and plays all that comes of it. app.stet claims that this is the
// only way to make a knock or to play one. It's lent the two vars that it changes, since a proof
// takes each read of a var to be a new value.
pub fn accompany(edit performer: Performer, edit show: Show, cue: Cue) -> Events {
  claim if old @has_sound { is_all_heard(old show.dance, show.dance) }

  start = show.dance.time
  count_left = performer.playback.count()?.left() else 0
  was_waiting = performer.recorder is :waiting
  events = performer.follow(edit show, cue)

  // A recording's first tap, by hand or by a kept beat, brings the tune's first beat.
  if was_waiting and performer.recorder is not :waiting { from_the_top() }
  play(events.knocks, start, tune_after: count_left)
  events
}

// A frame's knocks are each delayed by how long after its `start` they fell, to keep their rhythm.
// The tune follows no tap in its first `tune_after` milliseconds.
pub fn play(knocks: [Knock], start: Int, tune_after: Int = 0) {
  claim if old @has_sound { has_played(knocks, start) } else { Speaker.knock never called }
  claim if every knock in knocks { knock.time - start < tune_after } { Speaker.note never called }

  if not @has_sound { return }
  for knock in knocks {
    delay = knock.time - start
    speaker.sound(knock, delay)
    if @has_tune and knock.source is :hand(_) and delay >= tune_after {
      for note in @accompanist.follow(knock.time) {
        Speaker.note(tune.Note { ..note, delay: delay + note.delay })
      }
    }
  }
}
