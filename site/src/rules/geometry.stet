// Points and directions on the stage. As in SVG, y grows downward and angles turn clockwise.
import json { Json }

pub data Point { x: F64 = 0.0, y: F64 = 0.0 }
pub Point is vector
pub Point is Json

pub fn point(x: F64, y: F64) -> Point { Point { x, y } }

pub fn Point.dot(self, other: Point) -> F64 { @x * other.x + @y * other.y }

// This is positive if `other` lies clockwise from self.
pub fn Point.cross(self, other: Point) -> F64 { @x * other.y - @y * other.x }

// A direction is always one unit long, so turning a piece of wood can never stretch it.
pub type Direction { pub readonly x: F64, pub readonly y: F64 }
  claim @x.abs() <= 1.01 and @y.abs() <= 1.01
  claim (@x * @x + @y * @y - 1.0).abs() <= 1e-12

pub Direction is Json

pub const down = Direction { x: 0.0, y: 1.0 }

fn toward(x: F64, y: F64) -> Direction? {
  if not (x.abs() <= 1e6 and y.abs() <= 1e6) { return none }
  length = (x * x + y * y).sqrt()
  if length < 1e-6 { return none }
  Direction { x: x / length, y: y / length }
}

// An angle that isn't a number leaves the direction as it was.
pub fn Direction.turned(self, angle: F64) -> Direction {
  (cos, sin) = (angle.cos(), angle.sin())
  toward(@x * cos - @y * sin, @x * sin + @y * cos) else self
}

pub fn Direction.unit(self) -> Point { point(@x, @y) }

// The clockwise turn from this direction to the other, between -pi and pi.
pub fn Direction.angle_to(self, other: Direction) -> F64 {
  @unit().cross(other.unit()).atan2(@unit().dot(other.unit()))
}

// Where a spot on a piece that was hanging straight down ends up once the piece points this way.
pub fn Direction.carry(self, spot: Point) -> Point {
  point(@y * spot.x + @x * spot.y, @y * spot.y - @x * spot.x)
}
