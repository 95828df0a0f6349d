// Plays a recording again. A replay only drums and holds the stick, as the player did, so the doll
// still has to dance it for himself.
import ./recording { Recording }
import ./show { Events, Show }

// `moment` is how far into the recording it has got. A loop goes back to the top after a `round`.
pub type Replay { recording: Recording, round: Int?, moment: Int = 0 }

pub fn Replay.start(recording: Recording, edit show: Show, is_loop: Bool) -> Replay {
  claim identical(show.opening(), recording.opening) and show.is_fresh()
  claim identical(show.dance.history, old show.dance.history)

  show.jump_to(recording.opening)
  Replay { recording, round: if is_loop { recording.round_length() } else { none } }
}

// A tap can come at the very end, so that moment has to be played too.
pub fn Replay.is_over(self) -> Bool { @round is none and @moment > @recording.length }

// Past the end there are no more taps, and the stick stays where it was left.
pub fn Replay.advance(edit self, edit show: Show, milliseconds: Int) -> Events {
  claim identical(show.dance.history, old show.dance.history + result.knocks)
  claim show.dance.time == old show.dance.time + max(milliseconds, 0)

  var events = Events {}
  for _ in 0..milliseconds { events.add(@tick(edit show)) }
  events
}

fn Replay.tick(edit self, edit show: Show) -> Events {
  claim identical(show.dance.history, old show.dance.history + result.knocks)
  claim show.dance.time == old show.dance.time + 1

  // It makes just the taps that were recorded for this millisecond, and holds him as he was held.
  spec due = old @recording.taps_at(@moment)
  claim due.size <= result.knocks.size and every i, knock in result.knocks {
    if i < due.size { knock.source == :hand(due[i]) } else { knock.source is :foot(_) }
  }

  claim show.dance.held == @recording.hold_at(old @moment)

  var events = Events {}
  for finger in @recording.taps_at(@moment) { events.add(show.tap(finger)) }
  events.add(show.advance(@recording.hold_at(@moment), 1))
  @moment = if @round == @moment + 1 { 0 } else { @moment + 1 }
  events
}
