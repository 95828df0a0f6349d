import ./hold { Hold }
import ./plank
import ./pulse { Pulse }
import ./show { played }

// If how he moves is ever changed, aloft.json needs the JSON that this prints:
//   stet eval -v site/src/rules/count.stet 'json.encode(hanging())'
fn hanging() -> Opening { played(out_of_reach, none, 5000).opening() }

test "the count's pose is, to the last bit, how he hangs after five seconds out of reach" {
  expect json.encode(aloft) == json.encode(hanging())
}

fn counted(edit show: Show, beat: Int) -> Events {
  var count = Count.start(beat, edit show), events = Events {}
  while count.left() > 0 { events.add(count.tick(edit show)) }
  events
}

// Every count starts from the same pose, so these are all the counts that there can be.
test "at every beat, a count has just four knocks, and none is a foot's" {
  set_time_limit(240s)
  for beat in 100..=1000 {
    var show = Show()
    events = counted(edit show, beat)
    expect events.knocks.map(knock => (knock.time, knock.source))
      == List.filled_by(4, i => (i * beat, plank.Source.hand(:tick)))
    expect events.moves == [] and not show.has_missed_a_tap()
  }
}

test "a swing that he was in makes no knock in the count" (hold: Hold, pulse: Pulse, time: u8) {
  var show = played(hold, pulse, 2 * Int(time))
  expect counted(edit show, 182).knocks.map(knock => knock.source) == List.filled(4, :hand(:tick))
}

test "each knock of a count bends the plank" {
  var show = Show()
  var count = Count.start(1000, edit show)
  for time in 0..4000 {
    _ = count.tick(edit show)
    bend = show.dance.plank.surface(plank.tip_x) - plank.rest_y
    if time % 1000 == 0 { expect bend < 2.0 }
    if time % 1000 == 40 { expect bend > 20.0 }
  }
}
