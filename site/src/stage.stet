// The canvas: the loop that paints it, and the pointer that works on it.
import browser
import ./gesture
import ./keyboard
import ./motion/garden { Garden }
import ./motion/spray { Spray }
import ./paint/brush { Pen }
import ./paint/chalk
import ./paint/scene { Scene }
import ./pipes/point { at }
import ./pipes/wall
import ./workshop { Hand }

const most_pixels = 2400

fn animate(canvas: HTMLCanvasElement) {
  var picture = Scene(), spray = Spray(), bed = Garden {}
  var pen = scene.prepare(canvas, 1), painted = copy workshop.fountain.drawing
  var last_frame = await Window.next_frame()
  loop {
    now = await Window.next_frame()
    pixels = pixels_across(canvas)
    if pixels != canvas.width or painted != workshop.fountain.drawing {
      pen = scene.prepare(canvas, pixels)
      painted = workshop.fountain.drawing
      picture.rebuild(workshop.fountain, pixels)
    }

    spray.follow(workshop.streams)
    if Window.matches_media("(prefers-reduced-motion: reduce)") {
      spray.hold_still()
      bed.hold_still(workshop.watered)
      picture.paint(pen, spray, bed, none)
    } else {
      // A hidden tab gets no frames, so a long gap counts as a short one.
      seconds = min(now - last_frame, 50.0) / 1000.0
      spray.advance(seconds)
      bed.advance(workshop.watered, seconds)
      picture.paint(pen, spray, bed, now / 1000.0)
    }

    paint_hand(pen)
    last_frame = now
  }
}

fn pixels_across(canvas: HTMLCanvasElement) -> Int {
  (F64(canvas.client_width) * window.device_pixel_ratio).round().to_int_clamped(100, most_pixels)
}

fn paint_hand(pen: Pen) {
  if keyboard.is_in_use { chalk.paint_cursor(pen, keyboard.cursor) }
  if workshop.gesture is some(held) and not held.is_tap {
    chalk.paint_gesture(pen, workshop.fountain, held, workshop.plan)
  } else if workshop.hand is some(hand) {
    target = gesture.target_at(workshop.fountain, hand.point, hand.reach) else return
    chalk.paint_target(pen, workshop.fountain, workshop.tool, target)
  }
}

// On a small screen, a fingertip covers more of the wall.
fn hand_of(event: PointerEvent) -> Hand {
  scale = wall.width / max(event.width, 1.0)
  Hand { point: at(event.x, event.y) * scale, reach: (13.0 * scale).clamp(22.0, 38.0) }
}

// A right click gives up a mouse's line. A finger or a pen asks for the same menu just by resting.
var is_mouse = true

fn press(event: PointerEvent) {
  if event.button != 0 { return }
  @is_mouse = not event.touch and not event.pen
  keyboard.stop()
  workshop.press(event.id, hand_of(event))
}

// A button that's let go in another window is never reported.
task drop_on_blur {
  loop {
    await Window.wait_for(["blur"])
    workshop.drop_gesture()
  }
}

pub view Stage() {
  <div class="stage">
    <canvas
      role="application"
      aria-label="The wall. Arrows move, Space starts and ends a line, and Enter taps."
      tabindex="0"
      on.mount={await animate(element)}
      on.pointerdown={press(event)}
      on.pointermove={workshop.move(event.id, hand_of(event))}
      on.pointerup={workshop.release(event.id)}
      on.pointercancel={workshop.cancel(event.id)}
      on.pointerleave={if not event.touch { workshop.withdraw_hand() }}
      on.contextmenu.prevent={if @is_mouse { workshop.drop_gesture() }}
      on.keydown={keyboard.press(event)}
      on.blur={keyboard.stop()}
    ></canvas>
  </div>
}
