// Helpers that listen to the page.
import ./rules/contact { Tap }
import ./rules/timbre { Blow }
import ./rules/tune { Note }
import ./speaker { Speaker }

pub data FakeSpeaker {}

pub FakeSpeaker is Speaker {
  fn wake(self) {}
  fn knock(self, _blow: Blow, _delay: Int) {}
  fn note(self, _note: Note) {}
  fn hush(self) {}
}

pub fn knocks_heard() -> List<Blow> { Speaker.knock.calls.map(call => call.args.blow) }

pub fn taps_heard() -> List<Tap> {
  knocks_heard().filter_map(knock => if knock.source is :hand(tap) { some(tap) } else { none })
}

pub fn footfalls_heard() -> List<Blow> { knocks_heard().filter(knock => knock.source is :foot(_)) }

pub fn melody_heard() -> List<Int> {
  Speaker.note.calls.filter(call => call.args.note.is_melody).map(call => call.args.note.pitch)
}
