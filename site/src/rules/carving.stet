// The weights and the joints of this doll's limbs. They were tuned by watching him dance.
import math { pi }
import vectors { vec3 }
import ./limb { Build, Joint }
import ./skeleton { Side, arm_piece, leg_piece }

// One side's pins are snugger than the other's, as on any doll that was carved by hand. Without
// that, both legs would do the same thing at the same time.
table snugness(side: Side) -> F64 {
  :left  => 1.6
  :right => 1.0
}

pub fn leg(side: Side) -> Build {
  Build {
    length: leg_piece,
    moments: vec3(160.0, 84.0, 8.4),
    inertias: vec3(12240.0, 6125.0, 338.0),
    tip_overhang: 5.0,
    joints: [
      Joint { least: -1.9, most: 1.1, friction: 5500.0 * snugness(side) },
      // The knee stops just short of straight, so that it buckles under a blow and doesn't jam.
      Joint { least: 0.06, most: 2.1, friction: 1500.0 * snugness(side) },
      Joint { least: -0.45, most: 0.17, friction: 200.0 },
    ],
  }
}

pub fn arm(side: Side) -> Build {
  Build {
    length: arm_piece,
    moments: vec3(84.0, 36.4, 3.0),
    inertias: vec3(4180.0, 1670.0, 60.0),
    tip_overhang: 0.0,
    joints: [
      // A shoulder has no stop, so hard drumming sends the arm right round.
      Joint { least: -pi, most: pi, friction: 14000.0 * snugness(side) },
      Joint { least: -1.5, most: -0.2, friction: 1500.0 },
      Joint { least: -0.4, most: 0.4, friction: 100.0 },
    ],
  }
}
