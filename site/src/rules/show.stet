// The dance, and the caller who watches it and names its steps.
import json { Json }
import ./caller { Call, Caller, is_run_of }
import ./contact { Contact, Tap }
import ./dance { Dance, Snapshot, is_in_landing_order }
import ./hold { Hold }
import ./plank { Knock }
import ./pulse { Pulse }
import ./skeleton { Chain, Side }
import ./steps { Motion, Move }

// A foot is flying once its ankle is within `flying_drop` of the hip's height and well out from
// under it. It has to fall to `fallen_drop` before it can fly again.
const flying_drop = 92.0
const flying_reach = 75.0
const fallen_drop = 130.0

// A tap has missed him if no foot touches the plank within this many milliseconds.
const missing_after = 1000

// What happened in some stretch of time, oldest first.
pub data Events { knocks: List<Knock> = [], moves: List<Move> = [], calls: List<Call> = [] }

pub fn Events.add(edit self, later: Events) {
  @knocks += later.knocks
  @moves += later.moves
  @calls += later.calls
}

pub fn Events.forget_before(edit self, time: Int) {
  @knocks.retain(knock => knock.time >= time)
  @moves.retain(move => move.time >= time)
  @calls.retain(call => call.end() >= time)
}

pub type Show {
  pub readonly dance: Dance = Dance(),
  caller: Caller = Caller(),
  is_flying: [Bool; 2] = [false; 2],
  pub readonly last_tap: Int? = none,

  // The time of the earliest tap since a foot last touched the plank.
  unmet_tap: Int? = none,
}
  // The contacts that the caller has heard are the knocks of his feet: all of them, in order.
  claim contacts(@caller.moves) == footfalls(@dance.history)
  claim is_in_order(@caller.moves)
  claim every move in @caller.moves { move.time <= @dance.time }

spec fn contacts(moves: [Move]) -> [Move] { moves.filter(move => move.motion is :heel | :toe) }

spec fn footfalls(knocks: [Knock]) -> [Move] {
  knocks.flat_map(knock => match knock.source {
    :hand(_) => []
    :foot(Contact { side, part: :heel }) => [Move { side, motion: :heel, time: knock.time }]
    :foot(Contact { side, part: :toe }) => [Move { side, motion: :toe, time: knock.time }]
  })
}

// The flight that's owed for this leg now: one if it has only just swung high and wide.
spec fn flight(now: Dance, side: Side, was_flying: Bool) -> [Move] {
  leg = now.doll.leg(side)
  ankle = leg.tip.pin - leg.upper.pin
  if was_flying or ankle.y > flying_drop or ankle.x.abs() < flying_reach { return [] }
  [Move { side, motion: if ankle.x > 0.0 { :fly_front } else { :fly_back }, time: now.time }]
}

// The knocks begin with this tap, if there is one, and the rest are his feet's.
pub spec fn has_just_tap(knocks: [Knock], tap: Tap?) -> Bool {
  (tap is none or knocks.size > 0) and every i, knock in knocks {
    if i == 0 and tap is some(finger) {
      knock.source == :hand(finger)
    } else {
      knock.source is :foot(_)
    }
  }
}

spec fn is_in_order(moves: [Move]) -> Bool {
  every i in 1..moves.size { moves[i - 1].time <= moves[i].time }
}

pub fn Show.new() -> Show { Show {} }

// How things stood as a recording began.
pub type Opening { pub readonly dance: Snapshot, is_flying: [Bool; 2] }
pub Opening is Json

pub fn Show.opening(self) -> Opening { Opening { dance: @dance.snapshot(), is_flying: @is_flying } }

// No step will be made of moves from both sides of this moment.
pub spec fn Show.is_fresh(self) -> Bool { @caller.is_fresh() }

pub fn Show.start_afresh(edit self) {
  claim @is_fresh() and identical(self, Show { ..old self, caller: @caller })

  @caller.start_afresh()
}

// Puts him and the plank back as they were, with no knock, and starts afresh from there.
pub fn Show.jump_to(edit self, opening: Opening) {
  claim identical(@opening(), opening) and @is_fresh()
  claim @dance.time == old @dance.time and identical(@dance.history, old @dance.history)

  @dance.jump_to(opening.dance)
  @is_flying = opening.is_flying
  @unmet_tap = none
  @start_afresh()
}

pub fn Show.has_missed_a_tap(self) -> Bool {
  @unmet_tap is some(time) and @dance.time - time >= missing_after
}

// The taps so far weren't meant to reach him.
pub fn Show.excuse_missed_taps(edit self) { @unmet_tap = none }

pub fn Show.tap(edit self, finger: Tap) -> Events {
  claim result.knocks.size == 1 and result.knocks[0].source == :hand(finger)
  claim result.knocks[0].time == @dance.time
  claim result.moves.is_empty() and result.calls.is_empty() and identical(@caller, old @caller)
  claim identical(@dance.history, old @dance.history + result.knocks)

  @last_tap = @dance.time
  if @unmet_tap is none { @unmet_tap = @dance.time }
  Events { knocks: [@dance.tap(finger)] }
}

pub fn Show.advance(edit self, hold: Hold, milliseconds: Int, pulse: Pulse? = none) -> Events {
  // It gives every knock that the dance made meanwhile, once and in order, and no others.
  claim identical(@dance.history, old @dance.history + result.knocks)
  claim @dance.time == old @dance.time + max(milliseconds, 0)
  claim every knock in result.knocks { old @dance.time <= knock.time < @dance.time }

  // It gives just what the caller heard and called, and each step is an unbroken run of his moves.
  claim @caller.moves == old @caller.moves + result.moves
  claim @caller.calls == old @caller.calls + result.calls
  claim every call in result.calls { is_run_of(@caller.moves, call.moves) }

  // No hand is heard unless one is keeping the beat.
  claim if pulse is none {
    every knock in result.knocks { knock.source is :foot(_) }
  }

  claim if pulse is some(steady) {
    every knock in result.knocks {
      knock.source is :foot(_) or knock.source == :hand(steady.finger)
    }
  }

  // With no beat and a steady stick, time alone never wakes him.
  claim if pulse is none and hold == old @dance.held {
    @dance.last_played == old @dance.last_played
      and every knock in result.knocks { knock.time - @dance.last_played < 5000 }
  }

  var events = Events {}
  for _ in 0..milliseconds {
    invariant if pulse is none and hold == old @dance.held {
      @dance.held == hold
        and @dance.last_played == old @dance.last_played
        and every knock in events.knocks { knock.time - @dance.last_played < 5000 }
    }

    events.add(@drum_and_tick(hold, pulse))
  }

  events
}

// One millisecond, and the only place where a kept beat is drummed.
pub fn Show.drum_and_tick(edit self, hold: Hold, pulse: Pulse?) -> Events {
  claim has_just_tap(result.knocks, old @due_tap(pulse))
  claim identical(@dance.history, old @dance.history + result.knocks)
  claim @dance.time == old @dance.time + 1
  claim every knock in result.knocks { knock.time == old @dance.time }
  claim @caller.moves == old @caller.moves + result.moves
  claim @caller.calls == old @caller.calls + result.calls

  finger = @due_tap(pulse) else return @tick(hold)
  var events = @tap(finger)
  events.add(@tick(hold))
  events
}

// The tap that a kept beat is about to make, if any. It counts from the latest tap, whoever made
// it, so it falls in behind the player.
pub fn Show.due_tap(self, pulse: Pulse?) -> Tap? {
  steady = try pulse
  if @last_tap is some(latest) and @dance.time - latest < steady.period() { return none }
  steady.finger
}

fn Show.tick(edit self, hold: Hold) -> Events {
  claim every knock in result.knocks { (old @dance).accounts_for(knock) }
  claim is_in_landing_order(result.knocks, (old @dance).landings())
  claim identical(@dance.history, old @dance.history + result.knocks)
  claim @dance.time == old @dance.time + 1
  claim result.moves
    == footfalls(result.knocks)
      + flight(@dance, :left, old @is_flying[0])
      + flight(@dance, :right, old @is_flying[1])
  claim @caller.moves == old @caller.moves + result.moves
  claim @caller.calls == old @caller.calls + result.calls

  if @unmet_tap is not none and @dance.is_touching() { @unmet_tap = none }
  knocks = @dance.tick(hold)

  // The knocks are from the start of this millisecond, and the flights from its end.
  moves = moves_of(knocks) + flights(@dance, edit @is_flying)
  Events { knocks, moves, calls: tell(edit @caller, moves) }
}

fn tell(edit listener: Caller, moves: [Move]) -> List<Call> {
  claim listener.moves == old listener.moves + moves
  claim listener.calls == old listener.calls + result

  var calls = List<Call>()
  for move in moves {
    if listener.hear(move) is some(call) { calls.push(call) }
  }

  calls
}

fn moves_of(knocks: [Knock]) -> List<Move> {
  claim result == footfalls(knocks) and contacts(result) == result

  knocks.filter_map(move_of)
}

fn move_of(knock: Knock) -> Move? {
  :foot(sole) = knock.source else return none
  Move { side: sole.side, motion: if sole.part == :heel { :heel } else { :toe }, time: knock.time }
}

fn flights(now: Dance, edit is_flying: [Bool; 2]) -> List<Move> {
  claim contacts(result) == [] and every move in result { move.time == now.time }
  claim result == flight(now, :left, old is_flying[0]) + flight(now, :right, old is_flying[1])

  var moves = List<Move>()
  for side in Side.all {
    motion = takeoff(now.doll.leg(side), edit is_flying[Int(side)]) else continue
    moves.push(Move { side, motion, time: now.time })
  }

  moves
}

// Which way this leg's foot is flying, if it has only now got high enough.
fn takeoff(leg: Chain, edit is_flying: Bool) -> Motion? {
  ankle = leg.tip.pin - leg.upper.pin
  if ankle.y > fallen_drop { is_flying = false }
  if is_flying or ankle.y > flying_drop or ankle.x.abs() < flying_reach { return none }
  is_flying = true
  if ankle.x > 0.0 { :fly_front } else { :fly_back }
}
