// The wall that the pipes are drawn on. Every length in this folder is in its units.
import ./point { Point, at }

pub const width = 1200.0
pub const height = 720.0

// The top of the flower bed, where water lands.
pub const ground = 672.0

// The mouth of the hydrant.
pub const outlet = at(132.0, 612.0)

const margin = 14.0

// The nearest point where there may be a pipe.
pub fn keep_inside(point: Point) -> Point {
  at(point.x.clamp(margin, width - margin), point.y.clamp(margin, ground - margin))
}

pub fn is_inside(point: Point) -> Bool { 0.0 <= point.x <= width and 0.0 <= point.y <= ground }
