// The player's taps and time pass through the recorder on their way to the show.
import ./contact { Tap }
import ./hold { Hold }
import ./pulse { Pulse }
import ./recording { Recording, Stroke }
import ./show { Events, Show, has_just_tap }

// A recording ends by itself at this many milliseconds, or once he's been left alone for this many.
const longest_recording = 120000
const longest_lull = 5000

// One that has ended by itself holds its recording until `stop` collects it.
pub type Recorder = off | waiting | running(Recording) | ended(Recording)

// Gives what was recorded, if there was a tap.
pub fn Recorder.stop(edit self) -> Recording? {
  match replace(edit self, :off) {
    :off | :waiting => none
    :running(made) | :ended(made) => made
  }
}

// A recording opens with things just as they stood before its first tap, and gets every tap.
spec fn is_noted(finger: Tap, was: Recorder, now: Recorder, earlier: Show, later: Show) -> Bool {
  match was {
    :waiting => now is :running(made)
      and identical(made, Recording(earlier.opening(), finger))
      and later.is_fresh()
    :running(before) => now is :running(made)
      and made.strokes == before.strokes + [Stroke { at: before.length, finger }]
    :off | :ended(_) => identical(now, was)
  }
}

pub fn Recorder.tap(edit self, edit show: Show, finger: Tap) -> Events {
  claim result.knocks.size == 1 and result.knocks[0].source == :hand(finger)
  claim identical(show.dance.history, old show.dance.history + result.knocks)
  claim show.dance.time == old show.dance.time
  claim is_noted(finger, old self, self, old show, show)

  @note_tap(edit show, finger)
  show.tap(finger)
}

// This comes just before the tap, since the first one opens the recording.
fn Recorder.note_tap(edit self, edit show: Show, finger: Tap) {
  claim is_noted(finger, old self, self, old show, show)
  claim identical(show.dance, old show.dance) and show.last_tap == old show.last_tap

  if edit self is :running(made) {
    made.add_tap(finger)
  } else if self is :waiting {
    show.start_afresh()
    self = :running(Recording(show.opening(), finger))
  }
}

// Moves the show on a millisecond at a time, since a recording may begin or end at any of them.
pub fn Recorder.advance(
  edit self,
  edit show: Show,
  hold: Hold,
  milliseconds: Int,
  pulse: Pulse? = none,
) -> Events {
  claim identical(show.dance.history, old show.dance.history + result.knocks)

  // No hand is heard unless one is keeping the beat.
  claim every knock in result.knocks {
    knock.source is :foot(_) or (pulse is some(steady) and knock.source == :hand(steady.finger))
  }

  var events = Events {}
  for _ in 0..milliseconds {
    if show.due_tap(pulse) is some(finger) { @note_tap(edit show, finger) }
    events.add(@tick(edit show, hold, pulse))
  }

  events
}

fn Recorder.tick(edit self, edit show: Show, hold: Hold, pulse: Pulse?) -> Events {
  claim identical(show.dance.history, old show.dance.history + result.knocks)

  // The only tap is the one that was due, and so has been noted.
  claim has_just_tap(result.knocks, old show.due_tap(pulse))

  // The recording gets this millisecond, with the hold that he danced it in and its steps.
  claim if old self is :running(before) {
    self is :running(made) | :ended(made)
      and made.length == before.length + 1
      and made.steps == before.steps + result.calls.size
      and made.hold_at(before.length) == hold
      and (self is :ended(_))
        == (made.length >= 120000 or show.dance.time - show.dance.last_played >= 5000)
  }

  events = show.drum_and_tick(hold, pulse)
  if edit self is :running(made) {
    made.add_moment(hold, events.calls.size)
    lull = show.dance.time - show.dance.last_played
    if made.length >= longest_recording or lull >= longest_lull { self = :ended(made) }
  }

  events
}
