import ./contact { Tap }
import ./plank
import ./pulse { Pulse }
import ./recorder { Recorder, recorded }
import ./show { account, played }

// What a player can do between two frames.
type Act = tap(Tap) | move(Hold) | keep(Pulse?) | frame(u8)
type Acts = List<Act> where it.size <= 24

// Plays these acts to a waiting recorder, and gives its recording and all that came of them since
// the first tap.
fn performed(take show: Show, acts: [Act]) -> (Recording, List<Text>) {
  var recorder = Recorder.waiting, events = Events {}, hold = show.dance.held, pulse: Pulse? = none
  for act in acts {
    match act {
      :tap(finger) => events.add(recorder.tap(edit show, finger))
      :move(wanted) => hold = wanted
      :keep(steady) => pulse = steady
      :frame(length) => events.add(recorder.advance(edit show, hold, length, pulse: pulse))
    }
  }

  start = events.knocks.filter(knock => knock.source is :hand(_))[0].time

  // A flight is timed at the end of its millisecond, so one at `start` came before the tap.
  events.knocks.retain(knock => knock.time >= start)
  events.moves.retain(move => move.time > start or (move.time == start and move.motion.is_contact))
  events.calls.retain(call => events.moves.any(move => call.moves.last() == move))
  made = recorder.stop() else panic("nothing was recorded")
  expect made.steps == events.calls.size
  (made, account(events, start))
}

fn replayed(recording: Recording, take show: Show, frame: Int) -> List<Text> {
  start = show.dance.time
  var replay = Replay.start(recording, edit show, false), events = Events {}
  while replay.moment < recording.length {
    events.add(replay.advance(edit show, min(frame, recording.length - replay.moment)))
  }

  // Of the last moment, only its taps were recorded.
  expect not replay.is_over()
  events.knocks += replay.advance(edit show, 1).knocks.filter(knock => knock.source is :hand(_))
  expect replay.is_over()
  account(events, start)
}

test "a replay is the dance that was recorded, at any frame rate, whatever he was doing before" (
  acts: Acts,
  before: (Hold, Pulse, u8),
  meanwhile: (Hold, Pulse?, u8),
  frame: u8,
) {
  set_time_limit(120s)
  ending: List<Act> = [:tap(:thump), :frame(200), :tap(:pat), :tap(:tick)]
  (made, danced) = performed(played(before.0, before.1, 2 * Int(before.2)), acts + ending)
  other = played(meanwhile.0, meanwhile.1, meanwhile.2)
  expect replayed(made, other, Int(frame) + 1) == danced
}

test "so it is from rest, through a lull in which he settles, and to a recording's own end" {
  lull = List.filled(19, Act.frame(250))
  acts = [Act.tap(:thump)] + lull + [:move(Hold { height: -60 }), :tap(:rap)] + lull + lull
  (made, danced) = performed(played(Hold {}, none, each(300, 6000)), acts)
  expect made.length == 9750 and danced.size > 20
  expect replayed(made, played(Hold { height: 100 }, none, each(10, 6000)), 50) == danced
}

fn round_of(moments: [Int]) -> Int {
  recorded(moments.map(at => (at, Tap.rap)), moments[moments.size - 1]).round_length()
}

test round_of {
  [0, 400, 800, 1400]        => 1800
  [0, 20, 320, 820]          => 1320
  [0]                        => 500
  [0, 0, 99]                 => 599
  [0, 99, 199]               => 299
  [0, 900, 1100, 1400]       => 1700
  [0, 900, 1100, 1800, 2100] => 2800
}

test "a loop keeps time for a hundred rounds, and is a bare dance with no jump in it" {
  set_time_limit(120s)
  taps: List<(Int, Tap)> = [(0, :thump), (400, :tick), (800, :pat), (1400, :rap)]
  var show = played(Hold { lean: 70 }, none, 321)
  var replay = Replay.start(recorded(taps, 4000), edit show, true), bare = copy show.dance
  knocks = replay.advance(edit show, 178201).knocks
  expect not replay.is_over()

  var expected = List<plank.Knock>()
  for time in 0..178201 {
    for (at, finger) in taps {
      if time % 1800 == at { expected.push(bare.tap(finger)) }
    }

    expected += bare.tick(Hold {})
  }

  expect knocks == expected and knocks.count(knock => knock.source == :hand(:thump)) == 100
}

test "each round moves the stick as recorded, and leaves out the moves after its end" {
  (first, second, late) = (Hold { lean: 10 }, Hold { lean: 20 }, Hold { lean: 30 })
  acts: List<Act> = [:tap(:rap), :frame(250), :move(second), :frame(250), :move(late), :frame(9)]
  var show = Show()
  var replay = Replay.start(performed(played(first, none, 50), acts).0, edit show, true)
  for time in 0..1600 {
    _ = replay.advance(edit show, 1)
    expect show.dance.held == if time % 500 < 250 { first } else { second }
  }
}

// The moments of the taps in a counted replay's first eight seconds.
fn counted_taps(moments: [Int]) -> List<Int> {
  var show = Show()
  made = recorded(moments.map(at => (at, Tap.thump)), moments[moments.size - 1])
  var replay = Replay.start(made, edit show, false, is_counted_in: true)
  knocks = replay.advance(edit show, 8000).knocks
  knocks.filter(knock => knock.source is :hand(_)).map(knock => knock.time)
}

test counted_taps {
  [0, 400, 800, 1400] => [0, 400, 800, 1200, 1600, 2000, 2400, 3000]
  [0]                 => [0, 500, 1000, 1500, 2000]
  [0, 3000]           => [0, 1000, 2000, 3000, 4000, 7000]
  [0, 1001]           => [0, 1000, 2000, 3000, 4000, 5001]
  [0, 0, 99]          => [0, 500, 1000, 1500, 2000, 2000, 2099]
  [0, 100]            => [0, 100, 200, 300, 400, 500]
}

test "after its count, a replay or a loop is just what it is with none, at any frame rate" (
  acts: Acts,
  before: (Hold, Pulse, u8),
  is_loop: Bool,
  frame: u8,
) {
  set_time_limit(120s)
  ending: List<Act> = [:tap(:thump), :frame(200), :tap(:pat)]
  var show = played(before.0, before.1, 2 * Int(before.2)), plain_show = copy show
  (made, _) = performed(show, acts + ending)
  start = show.dance.time
  var replay = Replay.start(made, edit show, is_loop, is_counted_in: true), events = Events {}
  downbeat = start + replay.count_left()
  while show.dance.time < downbeat + 1000 { events.add(replay.advance(edit show, Int(frame) + 1)) }

  var plain = Replay.start(made, edit plain_show, is_loop)
  expected = plain.advance(edit plain_show, show.dance.time - downbeat)
  expect account(events, downbeat)[4..] == account(expected, start)
  expect replay.is_over() == plain.is_over()
}
