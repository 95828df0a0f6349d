// How the player is holding the doll's stick.
import json { Json }
import ./geometry { Point, point }
import ./plank
import ./skeleton { leg_piece, sole_depth }

pub type Percent = Int where -100 <= it <= 100

// At a height of 0 his soles just meet the resting plank. A positive lean tips him forward.
pub data Hold { height: Percent = 0, lean: Percent = 0 }
pub Hold is Json

const home_x = 645.0
const furthest_reach = 45.0
const steepest_lean = 0.32

// The pins are snug enough that his limbs hang partway between plumb and the line of his body.
pub const limb_lean = 0.7

// With the pointer at `middle` he stands upright, and each percent is `per_percent` from there.
const middle = point(home_x, 300.0)
const per_percent = 2.5

pub fn Hold.from_pointer(pointer: Point) -> Hold {
  offset = (pointer - middle) / per_percent
  Hold {
    height: (-offset.y).round().to_int_clamped(-100, 100),
    lean: offset.x.round().to_int_clamped(-100, 100),
  }
}

pub fn Hold.pointer(self) -> Point { middle + point(F64(@lean), F64(-@height)) * per_percent }

pub fn Hold.nudged(self, up: Int, forward: Int) -> Hold {
  Hold { height: (@height + up).clamp(-100, 100), lean: (@lean + forward).clamp(-100, 100) }
}

// From this height up, not even a thump reaches his toes.
pub const out_of_reach = Hold { height: 85 }

pub fn Hold.is_out_of_reach(self) -> Bool { @height >= out_of_reach.height }

pub fn Hold.description(self) -> Text { "{height_in_words(@height)}, {lean_in_words(@lean)}" }

table height_in_words(height: Percent) -> Str {
  -100..=-25 => "Knees bent"
  -24..=19   => "Flat-footed"
  20..=74    => "On tiptoe"
  else       => "Lifted high"
}

table lean_in_words(lean: Percent) -> Str {
  -100..=-20 => "leaning back"
  -19..=19   => "upright"
  else       => "leaning forward"
}

pub fn Hold.angle(self) -> F64 { steepest_lean * F64(@lean) / 100.0 }

// Where the stick is trying to keep his hips.
pub fn Hold.hips(self) -> Point {
  standing = (2.0 * leg_piece + sole_depth) * (@angle() * limb_lean).cos()
  point(home_x + furthest_reach * F64(@lean) / 100.0, plank.rest_y - standing - @lift())
}

// A small change matters most near the plank, so he rises slowly at first and then quickly.
fn Hold.lift(self) -> F64 {
  height = F64(@height) / 100.0
  20.0 * height + 56.0 * max(height, 0.0).powi(5)
}
