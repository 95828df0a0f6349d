// What the page remembers of the dance so far, to draw it and to write it out.
import ./rules/captions { Captions }
import ./rules/show { Events }
import ./rules/transcript { Transcript }
import ./turn

// How many milliseconds an event stays recent.
const memory = 2000

pub var recent = Events {}
pub var transcript = Transcript()
pub var captions = Captions()

pub fn take_in(events: Events, now: Int) {
  for call in events.calls {
    @captions.hear(call)
    if turn.credit(call) { @captions.discover(call.step, now) }
  }

  @transcript.record(events)
  @recent.add(events)
  @recent.forget_before(now - memory)
}
