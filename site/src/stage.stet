// The canvas, and the loop that paints it.
import browser
import ./paint/scene { Layers }
import ./workshop

const most_pixels = 2400

fn animate(canvas: HTMLCanvasElement) {
  layers = Layers()
  var pen = scene.prepare(canvas, 1)
  var painted = copy workshop.drawing
  loop {
    pixels = (F64(canvas.client_width) * window.device_pixel_ratio).round()
      .to_int_clamped(300, most_pixels)
    if pixels != canvas.width or painted != workshop.drawing {
      pen = scene.prepare(canvas, pixels)
      painted = workshop.drawing
      layers.repaint(workshop.fountain, pixels)
    }

    scene.paint(pen, layers)
    _ = await Window.next_frame()
  }
}

pub view Stage() {
  <div class="stage">
    <canvas role="img" aria-label="The wall" on.mount={await animate(element)}></canvas>
  </div>
}
