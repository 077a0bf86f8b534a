// The canvas, and the loop that paints it.
import browser
import ./motion/spray { Spray }
import ./paint/scene { Scene }
import ./workshop

const most_pixels = 2400

fn animate(canvas: HTMLCanvasElement) {
  var picture = Scene(), spray = Spray()
  var pen = scene.prepare(canvas, 1), painted = copy workshop.drawing
  var last_frame = await Window.next_frame()
  loop {
    now = await Window.next_frame()
    pixels = pixels_across(canvas)
    if pixels != canvas.width or painted != workshop.drawing {
      pen = scene.prepare(canvas, pixels)
      painted = workshop.drawing
      picture.rebuild(workshop.fountain, pixels)
      spray.follow(workshop.fountain)
    }

    // A hidden tab gets no frames, so a long gap counts as a short one.
    seconds = min(now - last_frame, 50.0) / 1000.0
    last_frame = now
    is_still = Window.matches_media("(prefers-reduced-motion: reduce)")
    if is_still { spray.hold_still() } else { spray.advance(seconds) }
    picture.paint(pen, spray, if is_still { none } else { now / 1000.0 })
  }
}

fn pixels_across(canvas: HTMLCanvasElement) -> Int {
  (F64(canvas.client_width) * window.device_pixel_ratio).round().to_int_clamped(100, most_pixels)
}

pub view Stage() {
  <div class="stage">
    <canvas role="img" aria-label="The wall" on.mount={await animate(element)}></canvas>
  </div>
}
