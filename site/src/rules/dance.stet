// The doll and the plank together, moving on a millisecond at a time.
import json { Json }
import ./contact { Tap }
import ./doll { Doll }
import ./hold { Hold }
import ./plank { Approach, Knock, Plank }

const tick_seconds = 0.001

// Left alone for this many milliseconds, he begins to settle, and then he comes to rest. Friction
// alone would let a loaded foot creep for a minute, so at rest nothing moves at all.
const settling_after = 3000
const resting_after = 4500

// While he settles, his limbs lose a growing share of their speed, up to this much each second.
const strongest_drag = 24.0

pub type Dance {
  pub readonly doll: Doll = Doll(),
  pub readonly plank: Plank = Plank(),
  pub readonly time: Int = 0,
  is_lifted: [Bool; 4] = [false; 4],

  // How the stick was last held, and the time of the latest tap or move of it.
  pub readonly held: Hold = Hold {},
  pub readonly last_played: Int = 0,

  // How far above the plank each sole was a millisecond ago.
  last_gaps: [F64; 4] = [0.0; 4],

  // Every knock so far. Only proofs keep this, to show that callers pass each one on.
  pub readonly history: ProofOnly<List<Knock>> = proof_only([]),
}
  // Coming to rest never leaves a landing unheard.
  claim if @time - @last_played > resting_after {
    every i in 0..contact.all.size {
      not (@is_lifted[i] and @plank.touches(@doll.spot(contact.all[i])))
    }
  }

pub fn Dance.new() -> Dance { Dance {} }

// Everything that decides how he and the plank go on from a tap.
pub type Snapshot {
  doll: Doll,
  plank: Plank,
  held: Hold,
  is_lifted: [Bool; 4],
  last_gaps: [F64; 4],
}

pub Snapshot is Json

pub fn Snapshot.hold(self) -> Hold { @held }

pub fn Dance.snapshot(self) -> Snapshot {
  Snapshot { doll: @doll, plank: @plank, held: @held, is_lifted: @is_lifted, last_gaps: @last_gaps }
}

// The clock runs on. The soles' memory comes back with them, so the jump isn't taken for a landing.
pub fn Dance.jump_to(edit self, snapshot: Snapshot) {
  claim identical(@snapshot(), snapshot) and @last_played == @time
  claim @time == old @time and identical(@history, old @history)

  Snapshot { doll, plank, held, is_lifted, last_gaps } = snapshot
  self = Dance { ..self, doll, plank, held, is_lifted, last_gaps, last_played: @time }
}

pub fn Dance.is_at_rest(self, hold: Hold) -> Bool {
  hold == @held and @time - @last_played > resting_after
}

// A foot that rests or rattles on the plank is touching it, though it makes no knock.
pub fn Dance.is_touching(self) -> Bool { contact.all.any(sole => @plank.touches(@doll.spot(sole))) }

// The knock is of a heel or a toe that's on the plank at this moment, and is at that very place.
pub spec fn Dance.accounts_for(self, knock: Knock) -> Bool {
  :foot(sole) = knock.source else return false
  spot = @doll.spot(sole)
  spot.y >= @plank.surface(spot.x) and knock.x == spot.x and knock.time == @time
}

// The knocks that are owed at this moment: one for each heel or toe that's landing.
pub spec fn Dance.landings(self) -> [Knock] {
  @landing(0) + @landing(1) + @landing(2) + @landing(3)
}

spec fn Dance.landing(self, i: Int) -> [Knock] {
  require 0 <= i < contact.all.size

  if @plank.landing(@approach(i), @is_lifted[i], @time) is some(knock) { [knock] } else { [] }
}

// This goes by how far the sole has just closed on the plank, since a tap may already have changed
// the plank's speed.
fn Dance.approach(self, i: Int) -> Approach {
  proved require 0 <= i < contact.all.size

  spot = @doll.spot(contact.all[i])
  speed = (@last_gaps[i] - @plank.gap_below(spot)) / tick_seconds
  Approach { contact: contact.all[i], spot, speed }
}

// The knocks are just these landings of one millisecond, from the earliest to the latest.
pub spec fn is_in_landing_order(knocks: [Knock], landings: [Knock]) -> Bool {
  is_permutation(knocks, landings)
    and every i in 1..knocks.size { knocks[i - 1].head_start >= knocks[i].head_start }
}

pub fn Dance.tap(edit self, tap: Tap) -> Knock {
  claim result.source == :hand(tap) and result.x == tap.x and result.time == @time
  claim identical(@history, old @history + [result])
  claim identical(self, Dance { ..old self, plank: @plank, last_played: @time, history: @history })

  // A foot that has just landed knocks the same, whether or not a tap comes with it.
  claim identical(@landings(), (old self).landings())

  knock = @plank.tap(tap, @time)
  @last_played = @time
  @history = proof_only(@history + [knock])
  knock
}

// Moves on by one millisecond, and gives the knocks that his feet made.
pub fn Dance.tick(edit self, hold: Hold) -> List<Knock> {
  claim every knock in result { (old self).accounts_for(knock) }

  // No landing is lost or repeated, and a sole that has lifted is ready to knock again.
  claim is_in_landing_order(result, (old self).landings())
  claim every i in 0..contact.all.size {
    @is_lifted[i] == old @plank.leaves_lifted(@doll.spot(contact.all[i]), @is_lifted[i])
  }

  // The next landing's speed is measured from where the sole really was.
  claim every i in 0..contact.all.size {
    identical(@last_gaps[i], old @plank.gap_below(@doll.spot(contact.all[i])))
  }

  claim @time == old @time + 1
  claim identical(@history, old @history + result)

  // From five seconds after the last tap or move of the stick, nothing knocks and nothing creeps.
  claim @held == hold
    and @last_played == if hold == old @held { old @last_played } else { old @time }
  claim if old @time - @last_played >= 5000 {
    result.is_empty() and identical(@doll, old @doll) and identical(@plank, old @plank)
  }

  if hold != @held { @last_played = @time }
  @held = hold

  knocks = @listen()
  alone = @time - @last_played
  if alone < resting_after {
    for knock in knocks {
      if knock.source is :foot(sole) { @doll.jolt(sole.side, knock.force) }
    }

    if alone > settling_after { @doll.slow(drag(alone) * tick_seconds) }
    @doll.advance(hold, edit @plank, tick_seconds)
    @plank.spring(tick_seconds)
  }

  @time += 1
  @history = proof_only(@history + knocks)
  knocks
}

fn drag(alone: Int) -> F64 {
  strongest_drag * F64(alone - settling_after) / F64(resting_after - settling_after)
}

fn Dance.listen(edit self) -> List<Knock> {
  claim every knock in result { (old self).accounts_for(knock) }
  claim is_in_landing_order(result, (old self).landings())

  var knocks = List<Knock>()
  for i in 0..contact.all.size {
    sole = @approach(i)
    if @plank.meet(sole, edit @is_lifted[i], @time) is some(knock) { knocks.push(knock) }
    @last_gaps[i] = @plank.gap_below(sole.spot)
  }

  knocks.sort_by(knock => -knock.head_start)
  knocks
}
