// The doll and the plank together, moving on a millisecond at a time.
import json { Json }
import ./contact { Tap }
import ./doll { Doll }
import ./hold { Hold }
import ./plank { Approach, Knock, Plank, Source }

const tick_seconds = 0.001

// Left alone for this many milliseconds, he begins to settle, and then he comes to rest. Friction
// alone would let a loaded foot creep for a minute, so at rest nothing moves at all.
const settling_after = 3000
const resting_after = 4500

// While he settles, his limbs lose a growing share of their speed, up to this much each second.
const strongest_drag = 24.0

pub type Dance {
  pub readonly doll: Doll = Doll(),
  pub readonly plank: Plank = Plank(),
  pub readonly time: Int = 0,
  is_lifted: [Bool; 4] = [false; 4],

  // How the stick was last held, and the time of the latest tap or move of it.
  pub readonly held: Hold = Hold {},
  pub readonly last_played: Int = 0,

  // How far above the plank each sole was a millisecond ago.
  last_gaps: [F64; 4] = [0.0; 4],

  // Every knock so far. Only proofs keep this, to show that callers pass each one on.
  pub readonly history: ProofOnly<List<Knock>> = proof_only([]),
}
  // Coming to rest never leaves a landing unheard.
  claim if @time - @last_played > resting_after {
    every i in 0..contact.all.size {
      not (@is_lifted[i] and @plank.touches(@doll.spot(contact.all[i])))
    }
  }

pub fn Dance.new() -> Dance { Dance {} }

// Everything that decides how he and the plank go on from a tap.
pub type Snapshot {
  doll: Doll,
  plank: Plank,
  held: Hold,
  is_lifted: [Bool; 4],
  last_gaps: [F64; 4],
}

pub Snapshot is Json

pub fn Snapshot.hold(self) -> Hold { @held }

pub fn Dance.snapshot(self) -> Snapshot {
  Snapshot { doll: @doll, plank: @plank, held: @held, is_lifted: @is_lifted, last_gaps: @last_gaps }
}

// The clock runs on. The soles' memory comes back with them, so the jump isn't taken for a landing.
pub fn Dance.jump_to(edit self, snapshot: Snapshot) {
  claim identical(@snapshot(), snapshot) and @last_played == @time
  claim @time == old @time and identical(@history, old @history)

  Snapshot { doll, plank, held, is_lifted, last_gaps } = snapshot
  self = Dance { ..self, doll, plank, held, is_lifted, last_gaps, last_played: @time }
}

pub fn Dance.is_at_rest(self, hold: Hold) -> Bool {
  hold == @held and @time - @last_played > resting_after
}

// A foot that rests or rattles on the plank is touching it, though it makes no knock.
pub fn Dance.is_touching(self) -> Bool { contact.all.any(sole => @plank.touches(@doll.spot(sole))) }

// The knock is of a heel or a toe that's on the plank at this moment, and is at that very place.
pub spec fn Dance.accounts_for(self, knock: Knock) -> Bool {
  :foot(sole) = knock.source else return false
  spot = @doll.spot(sole)
  spot.y >= @plank.surface(spot.x) and knock.x == spot.x and knock.time == @time
}

// The knocks that are owed at this moment: one for each heel or toe that's landing.
pub spec fn Dance.landings(self) -> [Knock] {
  @landing(0) + @landing(1) + @landing(2) + @landing(3)
}

spec fn Dance.landing(self, i: Int) -> [Knock] {
  require 0 <= i < contact.all.size

  if @plank.landing(@approach(i), @is_lifted[i], @time) is some(knock) { [knock] } else { [] }
}

// This goes by how far the sole has just closed on the plank, since a tap may already have changed
// the plank's speed.
fn Dance.approach(self, i: Int) -> Approach {
  proved require 0 <= i < contact.all.size

  spot = @doll.spot(contact.all[i])
  speed = (@last_gaps[i] - @plank.gap_below(spot)) / tick_seconds
  Approach { contact: contact.all[i], spot, speed }
}

// The knocks are just these landings of one millisecond, from the earliest to the latest.
pub spec fn is_in_landing_order(knocks: [Knock], landings: [Knock]) -> Bool {
  is_permutation(knocks, landings)
    and every i in 1..knocks.size { knocks[i - 1].head_start >= knocks[i].head_start }
}

pub fn Dance.tap(edit self, tap: Tap) -> Knock {
  claim result.source == :hand(tap) and result.x == tap.x and result.time == @time
  claim identical(@history, old @history + [result])
  claim identical(self, Dance { ..old self, plank: @plank, last_played: @time, history: @history })

  // A foot that has just landed knocks the same, whether or not a tap comes with it.
  claim identical(@landings(), (old self).landings())

  knock = @plank.tap(tap, @time)
  @last_played = @time
  @history = proof_only(@history + [knock])
  knock
}

// Moves on by one millisecond, and gives the knocks that his feet made.
pub fn Dance.tick(edit self, hold: Hold) -> List<Knock> {
  claim every knock in result { (old self).accounts_for(knock) }

  // No landing is lost or repeated, and a sole that has lifted is ready to knock again.
  claim is_in_landing_order(result, (old self).landings())
  claim every i in 0..contact.all.size {
    @is_lifted[i] == old @plank.leaves_lifted(@doll.spot(contact.all[i]), @is_lifted[i])
  }

  // The next landing's speed is measured from where the sole really was.
  claim every i in 0..contact.all.size {
    identical(@last_gaps[i], old @plank.gap_below(@doll.spot(contact.all[i])))
  }

  claim @time == old @time + 1
  claim identical(@history, old @history + result)

  // From five seconds after the last tap or move of the stick, nothing knocks and nothing creeps.
  claim @held == hold
    and @last_played == if hold == old @held { old @last_played } else { old @time }
  claim if old @time - @last_played >= 5000 {
    result.is_empty() and identical(@doll, old @doll) and identical(@plank, old @plank)
  }

  // The clock has no say in which knocks come, or in how he moves.
  claim result.map(sound_of).strictly_sorted(comes_first)
  claim identical(
    (@doll, @plank),
    swung(old @doll, old @plank, result.map(sound_of), hold, old @time - @last_played),
  )

  if hold != @held { @last_played = @time }
  @held = hold

  knocks = @listen()
  alone = @time - @last_played
  if alone < resting_after {
    swing(edit @doll, edit @plank, knocks.map(sound_of), hold, alone)
  }

  @time += 1
  @history = proof_only(@history + knocks)
  knocks
}

// A knock, apart from its time.
data Sound { source: Source, x: F64, force: F64, head_start: Int }

fn sound_of(knock: Knock) -> Sound {
  Sound { source: knock.source, x: knock.x, force: knock.force, head_start: knock.head_start }
}

// Landings at the very same moment go in the order of `contact.all`.
spec fn comes_first(a: Sound, b: Sound) -> Bool {
  a.head_start > b.head_start or (a.head_start == b.head_start and rank(a.source) < rank(b.source))
}

spec fn rank(source: Source) -> Int {
  if source is :foot(sole) { 2 * Int(sole.side) + Int(sole.part) } else { -1 }
}

fn swing(edit doll: Doll, edit board: Plank, sounds: [Sound], hold: Hold, alone: Int) {
  for sound in sounds {
    if sound.source is :foot(sole) { doll.jolt(sole.side, sound.force) }
  }

  if alone > settling_after { doll.slow(drag(alone) * tick_seconds) }
  doll.advance(hold, edit board, tick_seconds)
  board.spring(tick_seconds)
}

// This is only for `tick`'s claim, and the page never runs it. A claim can't edit a value, so this
// gives what `swing` would leave.
fn swung(
  take doll: Doll,
  take board: Plank,
  sounds: [Sound],
  hold: Hold,
  alone: Int,
) -> (Doll, Plank) {
  if alone < resting_after { swing(edit doll, edit board, sounds, hold, alone) }
  (doll, board)
}

fn drag(alone: Int) -> F64 {
  strongest_drag * F64(alone - settling_after) / F64(resting_after - settling_after)
}

fn Dance.listen(edit self) -> List<Knock> {
  claim every knock in result { (old self).accounts_for(knock) }
  claim is_in_landing_order(result, (old self).landings())
  claim result.map(sound_of).strictly_sorted(comes_first)

  var knocks = List<Knock>()
  for i in 0..contact.all.size {
    sole = @approach(i)
    if @plank.meet(sole, edit @is_lifted[i], @time) is some(knock) { knocks.push(knock) }
    @last_gaps[i] = @plank.gap_below(sole.spot)
  }

  spec found = knocks
  prove every j in 0..found.size {
    every i in 0..j { rank(found[i].source) < rank(found[j].source) }
  }

  knocks.sort_by(knock => -knock.head_start)
  prove every j in 0..knocks.size {
    every i in 0..j { comes_first(sound_of(knocks[i]), sound_of(knocks[j])) }
  }

  knocks
}

// The two differ only in their clocks.
spec fn are_alike(a: Dance, b: Dance) -> Bool {
  identical(a.snapshot(), b.snapshot()) and a.time - a.last_played == b.time - b.last_played
}

// `tapped` and `ticked` are only for the claims below, and the page never runs them. They give the
// dance that `tap` or `tick` would leave, since a claim can't edit one.
fn tapped(take dance: Dance, tap: Tap) -> (Dance, Knock) {
  knock = dance.tap(tap)
  (dance, knock)
}

fn ticked(take dance: Dance, hold: Hold) -> (Dance, List<Knock>) {
  knocks = dance.tick(hold)
  (dance, knocks)
}

// A snapshot leaves nothing out: from a tap on, two dances with the same one are alike.
pub proof fn a_tap_makes_them_alike(a: Dance, b: Dance, tap: Tap) {
  require identical(a.snapshot(), b.snapshot())
  claim are_alike(tapped(a, tap).0, tapped(b, tap).0)
  claim identical(sound_of(tapped(a, tap).1), sound_of(tapped(b, tap).1))
}

// And for as long as they're held alike, they stay so, and make the same knocks.
pub proof fn they_stay_alike(a: Dance, b: Dance, hold: Hold) {
  require are_alike(a, b)

  spec (ours, theirs) = (ticked(a, hold).1, ticked(b, hold).1)
  claim are_alike(ticked(a, hold).0, ticked(b, hold).0)
  claim identical(ours.map(sound_of), theirs.map(sound_of))

  prove identical(a.landings().map(sound_of), b.landings().map(sound_of))
  proof permutation_map(ours, a.landings(), sound_of)
  proof permutation_map(theirs, b.landings(), sound_of)
  proof permutation_sorted(ours.map(sound_of), theirs.map(sound_of), comes_first)
}
