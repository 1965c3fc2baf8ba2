import math { pi, tau }

// A place or a displacement on the square. The y axis points down, so angles grow clockwise.
pub data Vector { x: F64 = 0.0, y: F64 = 0.0 }
pub Vector is vector

pub fn xy(x: F64, y: F64) -> Vector { Vector { x, y } }

pub fn polar(angle: F64, length: F64) -> Vector { xy(angle.cos(), angle.sin()) * length }

pub fn Vector.length(self) -> F64 { @dot(self).sqrt() }

pub fn Vector.unit(self) -> Vector { self / @length() }

pub fn Vector.angle(self) -> F64 { @y.atan2(@x) }

pub fn Vector.dot(self, other: Vector) -> F64 { @x * other.x + @y * other.y }

// The same vector after a quarter turn to the right.
pub fn Vector.across(self) -> Vector { xy(-@y, @x) }

// The shortest turn from one angle to another, which is positive to the right.
pub fn turn_between(from: F64, to: F64) -> F64 { (to - from + pi).floor_mod(tau) - pi }

expect turn_between(0.1, tau - 0.1).is_near(-0.2, 1e-9)
expect turn_between(pi - 0.1, 0.1 - pi).is_near(0.2, 1e-9)
