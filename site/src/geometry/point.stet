import math { tau }

// A place in the room, or the step from one place to another, in centimeters. As on the screen, y
// points down, so angles grow clockwise.
pub data Point { x: F64 = 0.0, y: F64 = 0.0 }
pub Point is vector

// The step of one centimeter that heads at `angle` radians.
pub fn heading(angle: F64) -> Point { Point { x: angle.cos(), y: angle.sin() } }

pub fn Point.dot(self, other: Point) -> F64 { @x * other.x + @y * other.y }

// This is positive if `other` lies clockwise of this step.
pub fn Point.cross(self, other: Point) -> F64 { @x * other.y - @y * other.x }

pub fn Point.length(self) -> F64 { @dot(self).sqrt() }
pub fn Point.angle(self) -> F64 { @y.atan2(@x) }
pub fn Point.unit(self) -> Point { self / @length() }
pub fn Point.quarter_turn(self) -> Point { Point { x: -@y, y: @x } }

// What the claims mean by a distance. It shares no code with `Point.distance`.
pub spec fn apart(a: Point, b: Point) -> F64 {
  ((b.x - a.x) * (b.x - a.x) + (b.y - a.y) * (b.y - a.y)).sqrt()
}

pub fn Point.distance(self, other: Point) -> F64 {
  claim identical(result, apart(self, other))

  (other - self).length()
}

// The point that's this fraction of the way to `other`.
pub fn Point.toward(self, other: Point, fraction: F64) -> Point { self + (other - self) * fraction }

// How far someone standing here turns clockwise to look from one point to the other, in radians.
pub fn Point.sweep(self, from: Point, to: Point) -> F64 {
  ((to - self).angle() - (from - self).angle()).floor_mod(tau)
}
