// The springy plank, which is clamped at its left end. Only this module can make a Knock, so every
// knock comes from `Plank.tap` or `Plank.meet`.
import json { Json }
import math { tau }
import ./contact { Contact, Tap }
import ./geometry { Point }

pub const clamp_x = 150.0
pub const tip_x = 910.0
pub const rest_y = 520.0

const radians_per_second = 5.5 * tau
const damping = 0.14
const mass = 25.0

// A sole has to lift this far before it can knock again, which keeps a resting foot quiet.
const clearance = 3.0

// A landing that's slower or faster than these sounds the same as one at that speed.
const quietest_speed = 130.0
const loudest_speed = 2250.0

pub type Source = hand(Tap) | foot(Contact)

// `force` runs from 0 to 1, and `time` is in milliseconds since the dance began. A foot lands
// a little before its knock's `time`, and `head_start` says by how many nanoseconds.
pub type Knock {
  pub readonly source: Source,
  pub readonly x: F64,
  pub readonly force: F64,
  pub readonly time: Int,
  pub readonly head_start: Int = 0,
}
  claim clamp_x <= @x <= tip_x
  claim 0.0 < @force <= 1.0

// How far the tip is below its resting place, and how fast it's going down.
pub type Plank { bend: F64 = 0.0, speed: F64 = 0.0 }
pub Plank is Json

pub fn Plank.new() -> Plank { Plank {} }

// How far out along the plank `x` is, from 0 at the clamp to 1 at the tip.
pub fn along(x: F64) -> F64 { ((x - clamp_x) / (tip_x - clamp_x)).clamp(0.0, 1.0) }

// How much of the tip's movement reaches `x`. This is the curve of a beam that's loaded at its end.
fn share(x: F64) -> F64 {
  out = along(x)
  out * out * (3.0 - out) / 2.0
}

pub fn Plank.surface(self, x: F64) -> F64 { rest_y + @bend * share(x) }

pub fn Plank.gap_below(self, spot: Point) -> F64 { @surface(spot.x) - spot.y }

pub fn Plank.speed_at(self, x: F64) -> F64 { @speed * share(x) }

pub fn Plank.touches(self, spot: Point) -> Bool {
  clamp_x <= spot.x <= tip_x and spot.y >= @surface(spot.x)
}

// How much faster the surface at `x` moves for each unit of a push there.
pub fn give(x: F64) -> F64 { share(x) * share(x) / mass }

pub fn Plank.push_down(edit self, x: F64, impulse: F64) { @speed += impulse * share(x) / mass }

pub fn Plank.spring(edit self, seconds: F64) {
  @speed -= (radians_per_second * @bend + 2.0 * damping * @speed) * radians_per_second * seconds
  @bend += @speed * seconds
}

// The plank takes on the finger's speed, less what its bend already stores. So no roll of taps,
// however fast, bends it further than one thump can.
pub fn Plank.tap(edit self, tap: Tap, time: Int) -> Knock {
  claim result.source == :hand(tap) and result.x == tap.x and result.time == time
  claim result.force == tap.speed / loudest_speed

  stored = @bend * radians_per_second
  @speed = max(@speed, max(tap.speed * tap.speed - stored * stored, 0.0).sqrt())
  Knock { source: :hand(tap), x: tap.x, force: force_of(tap.speed), time }
}

// A heel or a toe at one moment. `speed` is how fast it has been closing on the plank.
pub data Approach { contact: Contact, spot: Point, speed: F64 }

// How many nanoseconds ago the sole reached the plank, going by how far it has sunk in since.
fn Plank.head_start(self, sole: Approach) -> Int {
  (-@gap_below(sole.spot) / sole.speed * 1e9).to_int_clamped(0)
}

// The knock that's owed for this sole now: one if it has come down on the plank from clear above
// it. It's at that place, and as hard as the landing was fast, within limits.
pub spec fn Plank.landing(self, sole: Approach, was_lifted: Bool, time: Int) -> Knock? {
  Point { x, y } = sole.spot
  is_on_plank = clamp_x <= x <= tip_x and y >= @surface(x)
  if not (was_lifted and is_on_plank) { return none }
  speed = if sole.speed > quietest_speed { sole.speed } else { quietest_speed }
  Knock {
    source: :foot(sole.contact),
    x,
    force: min(speed / loudest_speed, 1.0),
    time,
    head_start: @head_start(sole),
  }
}

// A sole counts as lifted from when it's clear of the plank until it next touches.
pub spec fn Plank.leaves_lifted(self, spot: Point, was_lifted: Bool) -> Bool {
  not @touches(spot) and (was_lifted or spot.y < @surface(spot.x) - clearance)
}

// Gives the knock that a heel or a toe makes now, if any. `is_lifted` remembers whether it has been
// clear of the plank since it last touched.
pub fn Plank.meet(self, sole: Approach, edit is_lifted: Bool, time: Int) -> Knock? {
  // No landing is silent, whatever its speed.
  claim (result is not none) == (old is_lifted and @touches(sole.spot))
  claim if result is some(knock) {
    knock.source == :foot(sole.contact) and knock.x == sole.spot.x and knock.time == time
  }

  claim identical(result, @landing(sole, old is_lifted, time))
  claim is_lifted == @leaves_lifted(sole.spot, old is_lifted)

  // One landing never knocks twice.
  claim if @touches(sole.spot) { not is_lifted }

  if not @touches(sole.spot) {
    if sole.spot.y < @surface(sole.spot.x) - clearance { is_lifted = true }
    return none
  }

  has_landed = replace(edit is_lifted, false)
  if not has_landed { return none }
  Knock {
    source: :foot(sole.contact),
    x: sole.spot.x,
    force: force_of(sole.speed),
    time,
    head_start: @head_start(sole),
  }
}

fn force_of(speed: F64) -> F64 {
  if speed > quietest_speed {
    min(speed / loudest_speed, 1.0)
  } else {
    quietest_speed / loudest_speed
  }
}
