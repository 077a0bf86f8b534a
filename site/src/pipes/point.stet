import json { Json }

// A position or a direction on the wall, with y pointing down.
pub data Point { x: F64 = 0.0, y: F64 = 0.0 }
pub Point is vector
pub Point is Json

pub fn at(x: F64, y: F64) -> Point { Point { x, y } }

// Angles are in radians, and turn clockwise from the right.
pub fn heading(angle: F64) -> Point { at(angle.cos(), angle.sin()) }

pub fn Point.angle(self) -> F64 { @y.atan2(@x) }
pub fn Point.length(self) -> F64 { (@x * @x + @y * @y).sqrt() }
pub fn Point.distance_to(self, other: Point) -> F64 { (other - self).length() }
pub fn Point.dot(self, other: Point) -> F64 { @x * other.x + @y * other.y }
pub fn Point.cross(self, other: Point) -> F64 { @x * other.y - @y * other.x }
pub fn Point.rounded(self) -> Point { at(@x.round(), @y.round()) }

// The same direction with a length of 1. A vector of zero has no direction, so it's given one.
pub fn Point.unit(self) -> Point {
  if @length() == 0.0 { at(1.0, 0.0) } else { self / @length() }
}

// The direction at right angles to this one that points up the wall, or else to the right.
pub fn Point.upward_normal(self) -> Point {
  normal = at(@y, -@x).unit()
  is_level = normal.y.abs() < 0.01
  if (is_level and normal.x < 0.0) or (not is_level and normal.y > 0.0) {
    normal * -1.0
  } else {
    normal
  }
}
