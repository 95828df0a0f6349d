// Whoever is playing him: the page, for as long as it has a playback, or else the player, whose
// taps and time go by way of the recorder.
import ./contact { Tap }
import ./hold { Hold }
import ./playback { Playback }
import ./pulse { Pulse }
import ./recorder { Recorder }
import ./show { Events, Show }

// `hold` is how the stick is held now, by either of them.
pub data Performer { hold: Hold = Hold {}, playback: Playback = :off, recorder: Recorder = :off }

// The two things that move the dance on: a tap of the player's, and a frame's worth of time.
pub type Cue = tap(Tap) | frame(milliseconds: Int, kept_beat: Pulse?)

pub fn Performer.follow(edit self, edit show: Show, cue: Cue) -> Events {
  claim identical(show.dance.history, old show.dance.history + result.knocks)

  // Only a frame moves the clock on.
  claim if cue is :tap(_) { show.dance.time == old show.dance.time }

  match cue {
    :tap(finger) => @recorder.tap(edit show, finger)
    :frame(milliseconds, kept_beat) => if @playback is :off {
      @recorder.advance(edit show, @hold, milliseconds, pulse: kept_beat)
    } else {
      @playback.advance(edit show, edit @hold, milliseconds)
    }
  }
}

// Hands the stick back to the player.
pub fn Performer.stop_playback(edit self) {
  if @playback is :replay(_, replay) { @hold = replay.parting_hold(@hold) }
  @playback = :off
}
