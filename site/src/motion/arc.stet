// The path that water takes through the air.
import ../pipes/point { Point, at }
import ../pipes/wall

pub const gravity = 560.0

// A jet that's aimed straight up rises by this share of its pressure. At full size it would leave
// the wall.
const rise_per_pressure = 0.19

pub fn speed_for(pressure: F64) -> F64 { (2.0 * gravity * rise_per_pressure * pressure).sqrt() }

pub data Arc { start: Point, velocity: Point }

pub fn Arc.point_at(self, seconds: F64) -> Point {
  @start + @velocity * seconds + at(0.0, gravity * seconds * seconds / 2.0)
}

pub fn Arc.seconds_to_ground(self) -> F64 {
  drop = max(wall.ground - @start.y, 0.0)
  ((@velocity.y * @velocity.y + 2.0 * gravity * drop).sqrt() - @velocity.y) / gravity
}
