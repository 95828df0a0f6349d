import ./geometry { down }
import ./skeleton { Pose }

fn straight_leg(angle: F64) -> Chain {
  along = down.turned(angle)
  skeleton.leg(down, :left, Pose { upper: along, lower: along, tip: along })
}

test "a foot flies once on each high swing, in the direction that it went" {
  var is_flying = false, seen = List<Motion?>()
  for angle in [-0.9, -1.1, -1.3, -0.75, -1.1, 0.0, 1.1] {
    seen.push(takeoff(straight_leg(angle), edit is_flying))
  }

  expect seen == [none, :fly_front, none, none, none, none, :fly_back]
}

fn drummed(hold: Hold, tap: Tap, period: Int, beats: Int) -> Events {
  var show = Show(), all = Events {}
  _ = show.advance(hold, 1000)
  for _ in 0..beats {
    _ = show.tap(tap)
    all.add(show.advance(hold, period))
  }

  all
}

test "the contacts that the caller hears are the knocks, in the same order" {
  events = drummed(Hold {}, :rap, 400, 30)
  heard = events.moves.filter(move => move.motion.is_contact)
  expect heard.size == events.knocks.size and heard.size > 60
  for i, knock in events.knocks {
    :foot(sole) = knock.source else panic("nobody tapped")
    expect heard[i].side == sole.side and heard[i].motion.name == sole.part.name
    expect heard[i].time == knock.time
  }
}

test "a plain, hard beat brings out shuffles, rolls and kicks, each an unbroken run of his moves" {
  events = drummed(Hold {}, :thump, 400, 100)
  for family in steps.Family.all { expect events.calls.any(call => call.step.family == family) }
  for call in events.calls {
    start = events.moves.find(call.moves[0]) else panic("he never made that move")
    expect events.moves[start..start + call.moves.size] == call.moves
  }
}

// What the show reports, and the landings that an onlooker sees meanwhile, in order. The onlooker
// goes only by where things are, and not by the knocks.
fn watched(hold: Hold, pulse: Pulse, milliseconds: Int) -> (Events, List<Move>) {
  var show = Show(), is_clear = [false; 4], gaps = [0.0; 4]
  var events = Events {}, seen = List<(F64, Move)>()
  for time in 0..milliseconds {
    for i, sole in contact.all {
      spot = show.dance.doll.spot(sole)
      gap = show.dance.plank.surface(spot.x) - spot.y
      motion: Motion = if sole.part == :heel { :heel } else { :toe }
      if is_clear[i] and gap <= 0.0 {
        moment = F64(time - 1) + gaps[i] / (gaps[i] - gap)
        seen.push((moment, Move { side: sole.side, motion, time }))
      }

      gaps[i] = gap
      is_clear[i] = gap > if is_clear[i] { 0.0 } else { 3.0 }
    }

    events.add(show.advance(hold, 1, pulse: pulse))
  }

  (events, seen.sorted_by(((moment, _)) => moment).map(((_, move)) => move))
}

fn expect_steps_as_seen(hold: Hold, pulse: Pulse, milliseconds: Int = 20000) {
  (events, seen) = watched(hold, pulse, milliseconds)
  for call in events.calls {
    named = call.moves.filter(move => move.motion.is_contact)
    start = seen.find(named[0]) else panic("nobody saw that landing")
    expect seen[start..start + named.size] == named
  }

  expect events.moves.filter(move => move.motion.is_contact) == seen
}

test "however he's held and drummed, his contacts and steps are what an onlooker sees" (
  hold: Hold,
  pulse: Pulse,
) {
  set_time_limit(120s)
  expect_steps_as_seen(hold, pulse, milliseconds: 2500)
}

test "no step is named across a gentle landing that isn't in its pattern" {
  expect_steps_as_seen(Hold { height: 35, lean: 50 }, Pulse { finger: :tick, tempo: 160 })
}

test "no step is named from two landings in one millisecond that came the other way round" {
  expect_steps_as_seen(Hold {}, Pulse { finger: :tick, tempo: 120 })
}

test "when a kick is named, that very foot is well off the plank, on the side that the name says" {
  var show = Show(), kicks = Set<(Side, Bool)>()
  for time in 0..60000 {
    hold = Hold { height: -50, lean: if time < 30000 { -90 } else { 100 } }
    for call in show.advance(hold, 1, pulse: Pulse { finger: :thump, tempo: 200 }).calls {
      if call.step.family != :kick { continue }
      side = call.moves[0].side
      ankle = show.dance.doll.hips + show.dance.doll.leg(side).tip.pin
      is_behind = ankle.x < show.dance.doll.hips.x
      expect ankle.y < plank.rest_y - 60.0 and is_behind == (call.step == :mule_kick)
      kicks.add((side, is_behind))
    }
  }

  expect kicks.size == 4
}

// An onlooker notes each tap and the latest touch, and says whether some tap has gone unanswered.
test "however he's played, a tap has missed him just when no foot has touched for a second" (
  turns: List<(u8, Tap?, u8)>,
) {
  set_time_limit(120s)
  var show = Show(), taps = List<Int>(), last_touch = -1
  for (height, tap, pause) in turns + [(70, none, 255), (70, some(:tick), 255), (0, none, 255)] {
    hold = Hold { height: Int(height) % 85 }
    if tap is some(finger) { taps.push(show.tap(finger).knocks[0].time) }
    for _ in 0..5 * Int(pause) {
      spots = contact.all.map(sole => show.dance.doll.spot(sole))
      if spots.any(spot => spot.y >= show.dance.plank.surface(spot.x)) {
        last_touch = show.dance.time
      }

      _ = show.advance(hold, 1)
      has_missed = taps.any(time => time > last_touch and show.dance.time - time >= 1000)
      expect show.has_missed_a_tap() == has_missed
    }
  }
}

fn tap_times(events: Events) -> List<Int> {
  events.knocks.filter(knock => knock.source is :hand(_)).map(knock => knock.time)
}

test "a pulse keeps exact time, and falls in behind the player's own tap" {
  pulse = Pulse { finger: :pat, tempo: 150 }
  var show = Show()
  expect tap_times(show.advance(Hold {}, 1000, pulse: pulse)) == [0, 400, 800]
  _ = show.tap(:thump)
  expect tap_times(show.advance(Hold {}, 1000, pulse: pulse)) == [1400, 1800]
  expect tap_times(show.advance(Hold {}, 1000)).is_empty()
}

test "however time is cut into frames, a kept beat gives the knocks of a bare dance" (
  frames: List<u8>,
) {
  set_time_limit(120s)
  var show = Show(), heard = List<Knock>()
  for frame in frames + [250; 8] {
    heard += show.advance(Hold {}, frame, pulse: Pulse { finger: :rap, tempo: 150 }).knocks
  }

  var bare = Dance(), made = List<Knock>()
  for time in 0..frames.sum(frame => Int(frame)) + 2000 {
    if time % 400 == 0 { made.push(bare.tap(:rap)) }
    made += bare.tick(Hold {})
  }

  expect heard == made and made.size > 15
}

// A show that has been played like this for a while.
pub fn played(hold: Hold, pulse: Pulse?, milliseconds: Int) -> Show {
  var show = Show()
  _ = show.advance(hold, milliseconds, pulse: pulse)
  show
}

// All that was heard and seen, with each moment counted from `start`.
pub fn account(events: Events, start: Int) -> List<Text> {
  events.knocks.map(knock => {
    source = match knock.source {
      :hand(finger) => "{finger.name}"
      :foot(sole) => "{sole.side.name} {sole.part.name}"
    }

    "{knock.time - start}: {source} at {knock.x}, force {knock.force}"
  })
    + events.moves.map(move => "{move.time - start}: {move.side.name} {move.motion.name}")
    + events.calls.map(call => "{call.start() - start} to {call.end() - start}: {call.step.name}")
}

fn account_of_a_thump(edit show: Show, hold: Hold) -> List<Text> {
  start = show.dance.time
  var events = show.tap(:thump)
  events.add(show.advance(hold, 600))
  account(events, start)
}

test "put back at any moment of a wild dance, he goes on as he did, whatever he was doing" {
  set_time_limit(120s)
  (hold, pulse) = (Hold { height: -40, lean: -80 }, Pulse { finger: :thump, tempo: 180 })
  other = each(played(Hold { height: 100 }, none, 6000), played(Hold { lean: 90 }, pulse, 1234))
  var wild = Show()
  for _ in 0..60 {
    _ = wild.advance(hold, 37, pulse: pulse)
    var first = copy wild, second = copy other
    first.start_afresh()
    second.jump_to(wild.opening())
    expect account_of_a_thump(edit second, hold) == account_of_a_thump(edit first, hold)
  }
}

test "the jump from high in the air down to the plank makes no knock" {
  var show = played(Hold { height: 100 }, none, 2000)
  show.jump_to(played(Hold {}, none, 6000).opening())
  expect show.advance(Hold {}, 6000).knocks.is_empty() and show.dance.is_touching()
}

test "a step that's under way when he starts afresh is never named" {
  pulse = Pulse { finger: :rap, tempo: 150 }
  var show = Show(), spanning = 0
  for _ in 0..100 {
    _ = show.advance(Hold {}, 70, pulse: pulse)
    var fresh = copy show, unbroken = copy show
    fresh.start_afresh()
    now = show.dance.time
    expect fresh.advance(Hold {}, 400).calls.all(call => call.start() >= now)
    spanning += unbroken.advance(Hold {}, 400).calls.count(call => call.start() < now)
  }

  expect spanning > 5
}
