// The state of the performance, and the loop that moves it on.
import ./progress
import ./rules/contact { Tap }
import ./rules/hold { Hold }
import ./rules/show { Events, Pulse, Show, Tempo }
import ./rules/transcript { Transcript }
import ./speaker { Speaker }

// A hidden tab gets no frames, so a long gap between two counts as only this many milliseconds.
const longest_frame = 50

// How many milliseconds an event stays recent, which is how long a caption shows.
pub const memory = 2000

pub var show = Show()
pub var hold = Hold {}
pub var recent = Events {}
pub var transcript = Transcript()
pub var has_sound = true
pub var keeps_beat = false
pub var pulse = Pulse { finger: :rap, tempo: 130 }

pub fn tap(finger: Tap) {
  Speaker.wake()
  @pulse.finger = finger
  take_in(@show.tap(finger), @show.dance.time)
}

pub fn set_sound(is_on: Bool) { @has_sound = is_on }

pub fn set_keeps_beat(is_on: Bool) {
  Speaker.wake()
  @keeps_beat = is_on
}

pub fn set_tempo(tempo: Tempo) { @pulse.tempo = tempo }

pub fn set_hold(wanted: Hold) { @hold = wanted }

task animate {
  var last_frame = (await Window.next_frame()).floor()
  loop {
    now = (await Window.next_frame()).floor()
    advance((now - last_frame).to_int_clamped(0, longest_frame))
    last_frame = now
  }
}

fn advance(milliseconds: Int) {
  start = @show.dance.time
  take_in(@show.advance(@hold, milliseconds, pulse: if @keeps_beat { @pulse } else { none }), start)
}

// A frame's knocks are each delayed by how long after its `start` they fell, to keep their rhythm.
fn take_in(events: Events, start: Int) {
  if @has_sound {
    for knock in events.knocks { speaker.sound(knock, knock.time - start) }
  }

  for call in events.calls { progress.credit(call) }
  @transcript.record(events)
  @recent.add(events)
  @recent.forget_before(@show.dance.time - memory)
}
