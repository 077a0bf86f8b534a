// Working on the wall without a pointer. The keys move a cursor, which makes the same gestures.
import ./pipes/point { Point, at }
import ./pipes/wall
import ./workshop { Hand }

// No real pointer has this id.
const pointer = -100
const reach = 22.0

pub var cursor = wall.outlet

// The cursor shows from the first key until the wall is left or a pointer is used.
pub var is_in_use = false

pub fn press(event: KeyEvent) {
  if event.ctrl or event.meta or event.alt { return }
  step = if event.shift { 50.0 } else { 10.0 }
  match event.key {
    "ArrowLeft" => move_by(at(-step, 0.0))
    "ArrowRight" => move_by(at(step, 0.0))
    "ArrowUp" => move_by(at(0.0, -step))
    "ArrowDown" => move_by(at(0.0, step))
    " " => if not event.repeat {
      if workshop.gesture is none { put_down() } else { lift() }
    }
    "Enter" => if not event.repeat {
      if workshop.gesture is none { put_down() }
      lift()
    }
    else => return
  }

  @is_in_use = true
  event.prevent_default()
}

pub fn stop() {
  @is_in_use = false
  workshop.cancel(pointer)
}

fn move_by(step: Point) {
  @cursor = wall.keep_inside(@cursor + step)
  workshop.move(pointer, Hand { point: @cursor, reach })
}

fn put_down() { workshop.press(pointer, Hand { point: @cursor, reach }) }
fn lift() { workshop.release(pointer) }
