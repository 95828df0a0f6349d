import math { pi }
import ./carving
import ./geometry { down, point }

const gravity = point(0.0, 5000.0)

fn pose_of(upper: F64, lower: F64, tip: F64) -> Pose {
  Pose { upper: down.turned(upper), lower: down.turned(lower), tip: down.turned(tip) }
}

// Three beads of unit mass, each at the end of a weightless rod that's 50 long, on perfect pins.
const beads = Build {
  length: 50.0,
  moments: vec3(150.0, 100.0, 50.0),
  inertias: vec3(7500.0, 5000.0, 2500.0),
  tip_overhang: 0.0,
  joints: [Joint { least: -pi, most: pi, friction: 0.0 }; 3],
}

// This adds up each bead's speed and height, and so owes nothing to the mass matrix.
fn energy_of_beads(limb: Limb) -> F64 {
  var height = 0.0, velocity = Point {}, energy = 0.0
  for i, rod in [limb.pose.upper, limb.pose.lower, limb.pose.tip] {
    height += 50.0 - 50.0 * rod.y
    velocity += point(-rod.y, rod.x) * (50.0 * limb.spin.component(i))
    energy += velocity.dot(velocity) / 2.0 + gravity.y * height
  }

  energy
}

test "a limb without friction swings to and fro, and keeps its energy" {
  var limb = Limb(beads, pose_of(1.0, -0.5, 0.8)), furthest_forward = 0.0
  at_first = energy_of_beads(limb)
  for _ in 0..20000 {
    limb.swing(gravity, 0.00005)
    limb.turn(down, 0.00005)
    furthest_forward = max(furthest_forward, limb.pose.upper.x)
    expect (energy_of_beads(limb) - at_first).abs() < at_first / 100.0
  }

  expect furthest_forward > 0.5
}

test "a dropped leg never bends its knee the wrong way, and ends up hanging with its toe down" {
  var limb = Limb(carving.leg(:left), pose_of(-1.5, 0.3, 0.0))
  for _ in 0..40000 {
    limb.swing(gravity, 0.001)
    limb.turn(down, 0.001)
    expect limb.pose.upper.angle_to(limb.pose.lower) > 0.0
  }

  expect down.angle_to(limb.pose.upper).abs() < 0.05
  expect limb.pose.lower.angle_to(limb.pose.tip).is_near(0.17, 0.01)
}

test "a push on the toe changes its speed by as much as `give` says" {
  var limb = Limb(carving.leg(:right), pose_of(-0.4, 0.3, 0.1))
  (_, downward) = limb.levers(point(40.0, 20.0))
  limb.push(downward, -300.0 / limb.give(downward))
  expect limb.speed(downward).is_near(-300.0, 1e-6)
}
