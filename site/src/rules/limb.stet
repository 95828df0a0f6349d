// A leg or an arm, which swings as a triple pendulum. Forces and blows change only how fast each
// piece turns, so nothing here can move a pin.
import json { Json }
import vectors { Vec3, vec3 }
import ./geometry { Direction, Point }
import ./skeleton { Pose }

// One number for each piece, from the body outward.
pub type PerPiece = Vec3<F64>

const fastest_spin = 60.0
const stop_bounce = 0.2

// A joint that's past its stop is eased back by this many times the excess each second.
const stop_stiffness = 40.0

// How far a piece may turn from the one above it, in radians, and how much its pin drags.
pub data Joint { least: F64, most: F64, friction: F64 }
pub Joint is Json

// `moments` is each piece's mass times its distance from its pin, and `inertias` is how hard the
// piece is to turn. Both count the pieces that hang below it. `tip_overhang` is the moment of what
// sticks out in front of the last pin, which is what makes a toe droop.
pub data Build {
  length: F64,
  moments: PerPiece,
  inertias: PerPiece,
  tip_overhang: F64,
  joints: [Joint; 3],
}

pub Build is Json

// A lever says how far something moves as each piece turns. These are the three joints' levers.
const joint_levers = [vec3(1.0, 0.0, 0.0), vec3(-1.0, 1.0, 0.0), vec3(0.0, -1.0, 1.0)]

pub type Limb { build: Build, pub readonly pose: Pose, spin: PerPiece }
pub Limb is Json

pub fn Limb.new(build: Build, pose: Pose) -> Limb { Limb { build, pose, spin: Vec3.zero() } }

// How fast the limb as a whole is swinging backward.
pub fn Limb.backswing(self) -> F64 { @spin.x + @spin.y }

// The levers of a spot on the foot or the hand, for moving right and for moving down.
pub fn Limb.levers(self, spot: Point) -> (PerPiece, PerPiece) {
  upper = @pose.upper.unit() * @build.length
  lower = @pose.lower.unit() * @build.length
  tip = @pose.tip.carry(spot)
  (-vec3(upper.y, lower.y, tip.y), vec3(upper.x, lower.x, tip.x))
}

pub fn Limb.speed(self, lever: PerPiece) -> F64 { lever.dot(@spin) }

// How much a push of one unit changes the speed along that lever.
pub fn Limb.give(self, lever: PerPiece) -> F64 { lever.dot(@response(lever)) }

pub fn Limb.push(edit self, lever: PerPiece, impulse: F64) { @spin += @response(lever) * impulse }

// Hurries the whole limb on, whichever way it's already swinging.
pub fn Limb.hurry(edit self, spin: F64) { @spin += spin.copysign(@backswing()) }

pub fn Limb.slow(edit self, share: F64) { @spin -= @spin * share }

// Lets the limb's weight and its pins' friction act. `pull` is gravity as the limb feels it.
pub fn Limb.swing(edit self, pull: Point, seconds: F64) {
  var torque = @weight(pull) + @whip()
  for i, lever in joint_levers {
    torque -= lever * (@speed(lever) * @build.joints[i].friction)
  }

  @push(torque, seconds)
}

// Bounces each piece that has reached its joint's stop.
pub fn Limb.meet_stops(edit self, body: Direction) {
  @stop(0, body.angle_to(@pose.upper))
  @stop(1, @pose.upper.angle_to(@pose.lower))
  @stop(2, @pose.lower.angle_to(@pose.tip))
}

// Turns the pieces by their spins, as far as their stops allow.
pub fn Limb.turn(edit self, body: Direction, seconds: F64) {
  @meet_stops(body)
  @spin = @spin.map(spin => spin.clamp(-fastest_spin, fastest_spin))
  @pose = Pose {
    upper: @pose.upper.turned(@spin.x * seconds),
    lower: @pose.lower.turned(@spin.y * seconds),
    tip: @pose.tip.turned(@spin.z * seconds),
  }
}

fn Limb.stop(edit self, index: Int, angle: F64) {
  joint = @build.joints[index]
  lever = joint_levers[index]
  excess = angle - angle.clamp(joint.least, joint.most)
  unwanted = @speed(lever) * (1.0 + stop_bounce) + excess * stop_stiffness
  if unwanted * excess > 0.0 { @push(lever, -unwanted / @give(lever)) }
}

fn Limb.weight(self, pull: Point) -> PerPiece {
  (upper, lower, tip) = @units()
  @build.moments * vec3(upper.cross(pull), lower.cross(pull), tip.cross(pull))
    + joint_levers[2] * (@build.tip_overhang * pull.y)
}

// A spinning piece pulls outward on its pins, which turns the other two.
fn Limb.whip(self) -> PerPiece {
  (upper_lower, upper_tip, lower_tip) = @couplings(Point.cross)
  squared = @spin * @spin
  vec3(
    upper_lower * squared.y + upper_tip * squared.z,
    lower_tip * squared.z - upper_lower * squared.x,
    -upper_tip * squared.x - lower_tip * squared.y,
  )
}

// The change in spin that a torque makes. This solves the mass matrix by Cramer's rule.
fn Limb.response(self, torque: PerPiece) -> PerPiece {
  (upper_lower, upper_tip, lower_tip) = @couplings(Point.dot)
  a = vec3(@build.inertias.x, upper_lower, upper_tip)
  b = vec3(upper_lower, @build.inertias.y, lower_tip)
  c = vec3(upper_tip, lower_tip, @build.inertias.z)
  vec3(torque.dot(b.cross(c)), torque.dot(c.cross(a)), torque.dot(a.cross(b))) / a.dot(b.cross(c))
}

// How strongly each pair of pieces acts on each other, given how to compare their directions.
fn Limb.couplings(self, compare: fn(Point, Point) -> F64) -> (F64, F64, F64) {
  (upper, lower, tip) = @units()
  strength = @build.moments * @build.length
  (
    strength.y * compare(upper, lower),
    strength.z * compare(upper, tip),
    strength.z * compare(lower, tip),
  )
}

fn Limb.units(self) -> (Point, Point, Point) {
  (@pose.upper.unit(), @pose.lower.unit(), @pose.tip.unit())
}
