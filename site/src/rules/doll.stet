// The doll: a body on a springy stick, and four limbs that swing from it.
import json { Json }
import math { tau }
import ./carving
import ./contact { Contact }
import ./geometry { Direction, Point, down, point }
import ./hold { Hold, limb_lean }
import ./limb { Limb }
import ./plank { Plank, give }
import ./skeleton { Chain, Pose, Side, arm_piece, hip, leg_piece, shoulder, sole_depth }

const gravity = 5000.0
const body_mass = 8.0
const stick_radians_per_second = 4.0 * tau
const stick_damping = 0.35
const leans_per_second = 14.0

const contact_rounds = 4
const sole_bounce = 0.4
const slowest_bounce = 60.0
const sole_grip = 0.5
const arm_jolt = 9.0

// A sole that has sunk into the plank is eased out by this many times its depth each second.
const plank_firmness = 40.0
const fastest_easing = 200.0

pub type Doll {
  pub readonly hips: Point,
  pub readonly body: Direction = down,
  velocity: Point = Point {},
  legs: [Limb; 2],
  arms: [Limb; 2],
}

pub Doll is Json

// He starts just above the plank, in mid stride.
pub fn Doll.new() -> Doll {
  Doll {
    hips: Hold {}.hips() - point(0.0, 8.0),
    legs: [Limb(carving.leg(:left), bent(-0.5, 0.2)), Limb(carving.leg(:right), bent(0.4, 0.4))],
    arms: [Limb(carving.arm(:left), bent(1.0, -0.3)), Limb(carving.arm(:right), bent(-1.0, -0.3))],
  }
}

fn bent(angle: F64, bend: F64) -> Pose {
  lower = down.turned(angle + bend)
  Pose { upper: down.turned(angle), lower, tip: lower }
}

pub fn Doll.leg(self, side: Side) -> Chain {
  claim result.is_jointed(hip(@body, side), leg_piece)

  skeleton.leg(@body, side, @legs[Int(side)].pose)
}

pub fn Doll.arm(self, side: Side) -> Chain {
  claim result.is_jointed(shoulder(@body, side), arm_piece)

  skeleton.arm(@body, side, @arms[Int(side)].pose)
}

fn on_foot(contact: Contact) -> Point { point(contact.part.reach, sole_depth) }

// Where a heel or a toe is on the stage.
pub fn Doll.spot(self, contact: Contact) -> Point {
  @hips + @leg(contact.side).tip.at(on_foot(contact))
}

// A knock runs up through his body and shakes the arm on that side.
pub fn Doll.jolt(edit self, side: Side, force: F64) { @arms[Int(side)].hurry(arm_jolt * force) }

// Takes this share of each limb's speed away.
pub fn Doll.slow(edit self, share: F64) {
  for edit leg in @legs { leg.slow(share) }
  for edit arm in @arms { arm.slow(share) }
}

pub fn Doll.advance(edit self, hold: Hold, edit board: Plank, seconds: F64) {
  acceleration = (
    (hold.hips() - @hips) * stick_radians_per_second - @velocity * (2.0 * stick_damping)
  ) * stick_radians_per_second
  @velocity += acceleration * seconds

  lean = down.angle_to(@body)
  pull = down.turned(lean * limb_lean).unit() * gravity - acceleration
  for edit leg in @legs { leg.swing(pull, seconds) }
  for edit arm in @arms { arm.swing(pull, seconds) }

  @meet_plank(edit board)

  body = @body.turned((hold.angle() - lean) * leans_per_second * seconds)
  for edit leg in @legs { leg.turn(body, seconds) }
  for edit arm in @arms { arm.turn(body, seconds) }
  @body = body
  @hips += @velocity * seconds
}

// A blow on a foot that's against its stop has to pass on up the leg, which takes a few rounds.
fn Doll.meet_plank(edit self, edit board: Plank) {
  touching = contact.all.filter(sole => board.touches(@spot(sole)))
  for _ in 0..contact_rounds {
    for sole in touching {
      @rebound(sole, edit board)
      @legs[Int(sole.side)].meet_stops(@body)
    }
  }
}

// Pushes a sole and the plank apart. The leg, the body and the plank each take a share of the blow.
fn Doll.rebound(edit self, sole: Contact, edit board: Plank) {
  spot = @spot(sole)
  edit leg = @legs[Int(sole.side)]
  (_, downward) = leg.levers(on_foot(sole))
  speed = @velocity.y + leg.speed(downward) - board.speed_at(spot.x)
  bounce = if speed > slowest_bounce { sole_bounce } else { 0.0 }
  easing = min((spot.y - board.surface(spot.x)) * plank_firmness, fastest_easing)
  change = speed * (1.0 + bounce) + easing
  if change <= 0.0 { return }

  impulse = change / (leg.give(downward) + give(spot.x) + 1.0 / body_mass)
  leg.push(downward, -impulse)
  @velocity.y -= impulse / body_mass
  board.push_down(spot.x, impulse)
  @glance(sole, max(-board.speed_at(spot.x), 0.0), impulse * sole_grip)
}

// A still plank only grips the sole. A rising one glances off it, and sends the leg on away from
// its partner. That's a liberty with the physics, and it's what turns a hop into a stride.
fn Doll.glance(edit self, sole: Contact, rising: F64, grip: F64) {
  partner_swing = @legs[1 - Int(sole.side)].backswing()
  edit leg = @legs[Int(sole.side)]
  (forward, _) = leg.levers(on_foot(sole))
  change = rising.copysign(partner_swing - leg.backswing()) - leg.speed(forward) - @velocity.x
  leg.push(forward, (change / leg.give(forward)).clamp(-grip, grip))
}
