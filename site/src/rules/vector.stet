import json { Json }
import math { pi, tau }
import ./grid { Spot }

// A point or a step in the meadow, which needn't be on the grid.
pub data Vector { x: F64 = 0.0, y: F64 = 0.0 }
pub Vector is vector
pub Vector is Json

pub fn Vector.at(spot: Spot) -> Vector { Vector { x: F64(spot.x), y: F64(spot.y) } }

// Angles are in radians, and run clockwise from east, since y points down.
pub fn Vector.polar(length: F64, angle: F64) -> Vector {
  Vector { x: length * angle.cos(), y: length * angle.sin() }
}

pub fn Vector.length(self) -> F64 { (@x * @x + @y * @y).sqrt() }
pub fn Vector.angle(self) -> F64 { @y.atan2(@x) }
pub fn Vector.distance_to(self, other: Vector) -> F64 { (other - self).length() }
pub fn Vector.toward(self, other: Vector, share: F64) -> Vector { self + (other - self) * share }

pub fn Vector.turned(self, angle: F64) -> Vector {
  (cos, sin) = (angle.cos(), angle.sin())
  Vector { x: @x * cos - @y * sin, y: @x * sin + @y * cos }
}

pub fn Vector.distance_to_segment(self, from: Vector, to: Vector) -> F64 {
  (step, offset) = (to - from, self - from)
  squared_length = step.x * step.x + step.y * step.y
  if squared_length == 0.0 { return offset.length() }

  share = (offset.x * step.x + offset.y * step.y) / squared_length
  @distance_to(from.toward(to, share.clamp(0.0, 1.0)))
}

// The shorter way round from one angle to another, which is negative if it's counterclockwise.
pub fn turn_between(from: F64, to: F64) -> F64 { (to - from + pi).floor_mod(tau) - pi }

expect turn_between(3.0, -3.0).is_near(tau - 6.0, 1e-9)
expect turn_between(1.0, 0.5).is_near(-0.5, 1e-9)
expect Vector { x: 2.0, y: 1.0 }.turned(pi / 2.0).distance_to(Vector { x: -1.0, y: 2.0 }) < 1e-9
expect Vector { x: 5.0, y: 3.0 }.distance_to_segment(Vector {}, Vector { x: 10.0 }) == 3.0
expect Vector { x: 14.0, y: 3.0 }.distance_to_segment(Vector {}, Vector { x: 10.0 }) == 5.0
