// Helpers that listen to the page.
import test_tabs { wait }
import ./rules/contact { Tap }
import ./rules/timbre { Blow }
import ./rules/tune { Note }
import ./speaker { Speaker }

pub data FakeSpeaker {}

pub FakeSpeaker is Speaker {
  fn wake(self) {}
  fn knock(self, _blow: Blow, _delay: Int) {}
  fn note(self, _note: Note) {}
  fn hush(self) {}
}

pub fn knocks_heard() -> List<Blow> { Speaker.knock.calls.map(call => call.args.blow) }

pub fn taps_heard() -> List<Tap> {
  knocks_heard().filter_map(knock => if knock.source is :hand(tap) { some(tap) } else { none })
}

// Waits for this long, and gives the taps that were heard meanwhile.
pub fn next_taps(time: Duration) -> List<Tap> {
  before = taps_heard().size
  wait(time)
  taps_heard()[before..]
}

pub fn footfalls_heard() -> List<Blow> { knocks_heard().filter(knock => knock.source is :foot(_)) }

pub fn melody_heard() -> List<Int> {
  Speaker.note.calls.filter(call => call.args.note.is_melody).map(call => call.args.note.pitch)
}

// Each knock with its moment, and the number of the speaker's calls that have been gone through.
pub data Log { seen: Int, now: Int = 0, knocks: List<(Int, Blow)> = [] }

pub fn Log.new() -> Log { Log { seen: knocks_heard().size } }

// Lets this many frames pass, each of this many milliseconds.
pub fn Log.listen(edit self, frames: Int, frame: Int = 50) {
  for _ in 0..frames {
    wait(Duration.from_ms(frame))
    for call in Speaker.knock.calls[@seen..] {
      @knocks.push((@now + call.args.delay, call.args.blow))
    }

    @seen = Speaker.knock.calls.size
    @now += frame
  }
}

pub fn Log.taps(self) -> List<(Int, Tap)> {
  @knocks.filter_map(((moment, blow)) => {
    if blow.source is :hand(finger) { some((moment, finger)) } else { none }
  })
}
