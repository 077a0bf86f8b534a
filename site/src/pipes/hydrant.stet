// The hydrant's shape, which stands on the ground with its mouth at the wall's outlet. Painting it,
// tapping it and a card's picture of it all go by this.
import ./point { Point, at }
import ./wall { ground, outlet }

// A box with rounded corners.
pub data Block { left: F64, top: F64, width: F64, height: F64, rounding: F64 }

const middle = outlet.x - 66.0

fn upright(width: F64, top: F64, height: F64, rounding: F64) -> Block {
  Block { left: middle - width / 2.0, top, width, height, rounding }
}

pub const stem = upright(10.0, ground - 158.0, 26.0, 2.0)
pub const barrel = upright(56.0, ground - 140.0, 140.0, 26.0)
pub const collar = upright(70.0, ground - 114.0, 11.0, 5.0)
pub const foot = upright(76.0, ground - 13.0, 18.0, 5.0)

// The spout leads to the outlet, and the stub is across from it.
pub const spout = Block {
  left: middle + 20.0,
  top: outlet.y - 15.0,
  width: 40.0,
  height: 30.0,
  rounding: 4.0,
}

pub const stub = Block {
  left: middle - 44.0,
  top: outlet.y - 12.0,
  width: 24.0,
  height: 24.0,
  rounding: 5.0,
}

pub const wheel = at(middle, stem.top - 2.0)
pub const wheel_size = 17.0
pub const gauge = at(middle + 1.0, outlet.y - 6.0)

// One block that stands for all of it, in a small picture.
pub const silhouette = Block {
  left: foot.left,
  top: silhouette_top,
  width: outlet.x - 4.0 - foot.left,
  height: ground - silhouette_top,
  rounding: 30.0,
}

const silhouette_top = wheel.y - 12.0

// That's from just above the wheel to just below the foot. It stops short of the outlet, so that a
// pipe which starts there can be tapped.
pub fn covers(point: Point) -> Bool {
  stub.left <= point.x <= outlet.x - 20.0
    and wheel.y - wheel_size - 5.0 <= point.y <= foot.top + foot.height + 1.0
}
