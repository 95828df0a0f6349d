// The state of the performance, and the loop that moves it on.
import ./rules/contact { Tap }
import ./rules/hold { Hold }
import ./rules/show { Events, Show }

// A hidden tab gets no frames, so a long gap between two counts as only this many milliseconds.
const longest_frame = 50

// How many milliseconds of the past the page can still draw.
pub const memory = 3000

pub var show = Show()
pub var hold = Hold {}
pub var recent = Events {}

pub fn tap(finger: Tap) { take_in(@show.tap(finger)) }

pub fn set_hold(wanted: Hold) { @hold = wanted }

task animate {
  var last_frame = (await Window.next_frame()).floor()
  loop {
    now = (await Window.next_frame()).floor()
    take_in(@show.advance(@hold, (now - last_frame).to_int_clamped(0, longest_frame)))
    last_frame = now
  }
}

fn take_in(events: Events) {
  @recent.add(events)
  @recent.forget_before(@show.dance.time - memory)
}
