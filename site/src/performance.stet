// The state of the performance, and the loop that moves it on.
import ./rules/hold { Hold }
import ./rules/show { Show }

// A hidden tab gets no frames, so a long gap between two counts as only this many milliseconds.
const longest_frame = 50

pub var show = Show()
pub var hold = Hold {}

task animate {
  var last_frame = (await Window.next_frame()).floor()
  loop {
    now = (await Window.next_frame()).floor()
    _ = @show.advance(@hold, (now - last_frame).to_int_clamped(0, longest_frame))
    last_frame = now
  }
}
