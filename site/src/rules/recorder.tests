import ./show { account, played }

// Records these taps, each at its moment, and stops at `end`.
pub fn recorded(taps: [(Int, Tap)], end: Int) -> Recording {
  var show = Show(), recorder = Recorder.waiting
  for (at, finger) in taps {
    _ = recorder.advance(edit show, Hold {}, at - show.dance.time)
    _ = recorder.tap(edit show, finger)
  }

  _ = recorder.advance(edit show, Hold {}, end - show.dance.time)
  recorder.stop() else panic("nothing was recorded")
}

test "with no tap, it waits for as long as it's left to, and keeps nothing" {
  var show = Show(), recorder = Recorder.waiting
  _ = recorder.advance(edit show, Hold {}, 10000)
  _ = recorder.advance(edit show, Hold { height: -50 }, 1000)
  expect recorder is :waiting
  expect recorder.stop() is none and recorder is :off
}

test "it ends five seconds after the last tap, and its length is rounded down" {
  made = recorded(List.filled_by(6, i => (1234 + 500 * i, Tap.rap)), 20000)
  expect made.strokes.map(stroke => stroke.at) == [0, 500, 1000, 1500, 2000, 2500]
  expect made.length == 7500 and made.duration() == "0:07"
}

test "a move of the stick puts that off" {
  var show = Show(), recorder = Recorder.waiting
  _ = recorder.tap(edit show, :pat)
  _ = recorder.advance(edit show, Hold {}, 4999)
  _ = recorder.advance(edit show, Hold { lean: 1 }, 4999)
  expect recorder is :running(_)
  _ = recorder.advance(edit show, Hold { lean: 1 }, 1)
  expect recorder is :ended(made) and made.length == 9999
}

test "a kept beat starts it in mid frame, and goes on after it has ended at two minutes" {
  set_time_limit(120s)
  pulse = Pulse { finger: :tick, tempo: 220 }
  var show = played(Hold {}, pulse, 100), recorder = Recorder.waiting
  events = recorder.advance(edit show, Hold {}, 121000, pulse: pulse)
  made = recorder.stop() else panic("nothing was recorded")
  expect made.length == 120000 and made.duration() == "2:00"
  expect made.strokes.map(stroke => stroke.at) == List.filled_by(442, beat => 272 * beat)
  expect events.knocks.count(knock => knock.source is :hand(_)) == 445
  expect made.steps == events.calls.count(call => call.start() >= 272 and call.end() < 120272)
}

test "being recorded changes no knock" (hold: Hold, pulse: Pulse, frames: [u8; 4]) {
  set_time_limit(120s)
  var plain = played(hold, pulse, 200), show = copy plain, recorder = Recorder.waiting
  for frame in frames[..] + [250; 2] {
    expect recorder.advance(edit show, hold, frame, pulse: pulse).knocks
      == plain.advance(hold, frame, pulse: pulse).knocks
  }
}
