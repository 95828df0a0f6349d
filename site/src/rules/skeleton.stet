// How the doll's pieces fit together. A pose holds only which way each piece points, and every
// position is worked out from that, so no pose has a limb off its joint. Positions here are
// measured from the point between the hips, and the doll faces right.
import json { Json }
import ./geometry { Direction, Point, point }

pub table Side | offset: F64 {
  left         | 1.0
  right        | -1.0
}

// The two long pieces of a limb are of one length, and the foot or the hand hangs below them.
pub const leg_piece = 84.0
pub const arm_piece = 56.0
pub const sole_depth = 20.0

const hip_spread = 13.0
const shoulder_spread = 17.0
const shoulder_height = 104.0

// Which way the three pieces of a limb point, from the body outward.
pub data Pose { upper: Direction, lower: Direction, tip: Direction }
pub Pose is Json

// A piece of wood, which hangs from a pin.
pub data Piece { pin: Point, direction: Direction }

// Where a spot on this piece is. The spot is measured from the pin, with the piece hanging down.
pub fn Piece.at(self, spot: Point) -> Point { @pin + @direction.carry(spot) }

pub data Chain { upper: Piece, lower: Piece, tip: Piece }

spec fn are_apart_by(a: Point, b: Point, distance: F64) -> Bool {
  ((a.x - b.x) * (a.x - b.x) + (a.y - b.y) * (a.y - b.y) - distance * distance).abs() <= 1e-6
}

// The pin is at the far end of the piece, and the piece hasn't stretched or shrunk to reach it.
spec fn ends_at(piece: Piece, length: F64, pin: Point) -> Bool {
  identical(pin, piece.pin + piece.direction.unit() * length)
    and are_apart_by(pin, piece.pin, length)
}

pub spec fn Chain.is_jointed(self, peg: Point, length: F64) -> Bool {
  identical(@upper.pin, peg)
    and ends_at(@upper, length, @lower.pin)
    and ends_at(@lower, length, @tip.pin)
}

// However the body leans, the peg is this far across it and this far up it.
spec fn is_pegged(peg: Point, body: Direction, across: F64, up: F64) -> Bool {
  (peg.x * body.y - peg.y * body.x - across).abs() <= 1e-6
    and (peg.x * body.x + peg.y * body.y + up).abs() <= 1e-6
}

pub fn hip(body: Direction, side: Side) -> Point {
  claim is_pegged(result, body, side.offset * hip_spread, 0.0)

  body.carry(point(side.offset * hip_spread, 0.0))
}

pub fn shoulder(body: Direction, side: Side) -> Point {
  claim is_pegged(result, body, side.offset * shoulder_spread, shoulder_height)

  body.carry(point(side.offset * shoulder_spread, -shoulder_height))
}

pub fn leg(body: Direction, side: Side, pose: Pose) -> Chain {
  claim result.is_jointed(hip(body, side), leg_piece)

  hang(hip(body, side), pose, leg_piece)
}

pub fn arm(body: Direction, side: Side, pose: Pose) -> Chain {
  claim result.is_jointed(shoulder(body, side), arm_piece)

  hang(shoulder(body, side), pose, arm_piece)
}

fn hang(peg: Point, pose: Pose, length: F64) -> Chain {
  proved require peg.x.abs() <= 500.0, peg.y.abs() <= 500.0, 0.0 <= length <= 100.0

  upper = Piece { pin: peg, direction: pose.upper }
  lower = Piece { pin: upper.end(length), direction: pose.lower }
  Chain { upper, lower, tip: Piece { pin: lower.end(length), direction: pose.tip } }
}

fn Piece.end(self, length: F64) -> Point {
  proved require @pin.x.abs() <= 1000.0, @pin.y.abs() <= 1000.0, 0.0 <= length <= 100.0
  claim ends_at(self, length, result)

  @pin + @direction.unit() * length
}
