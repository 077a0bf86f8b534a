// Puts the picture together. What only changes with the drawing is painted once, on two layers that
// the bubbles pass between.
import browser
import ../motion/garden { Garden }
import ../motion/spray { Spray }
import ../pipes/fountain { Fountain }
import ../pipes/wall
import ../water/network { hydrant_head }
import ./backdrop
import ./brush { Pen }
import ./controls
import ./flowers
import ./pipework
import ./waterworks { Current }

pub type Scene {
  behind: HTMLCanvasElement,
  in_front: HTMLCanvasElement,
  currents: List<Current> = [],
}

pub fn Scene.new() -> Scene {
  Scene { behind: document.create_element("canvas"), in_front: document.create_element("canvas") }
}

// Sizes a canvas, which wipes it, and returns a pen that draws in the wall's units.
pub fn prepare(canvas: HTMLCanvasElement, pixels_wide: Int) -> Pen {
  scale = F64(pixels_wide) / wall.width
  canvas.width = pixels_wide
  canvas.height = (wall.height * scale).round()
  pen = canvas.get_context("2d") else panic("this browser has no 2D canvas")
  pen.scale(scale, scale)
  pen.line_cap = :round
  pen.line_join = :round
  pen
}

pub fn Scene.rebuild(edit self, fountain: Fountain, pixels_wide: Int) {
  @currents = waterworks.currents(fountain)

  back = prepare(@behind, pixels_wide)
  backdrop.paint(back)
  controls.paint_hydrant(
    back,
    fountain.drawing.is_hydrant_on,
    fountain.outlet_pressure / hydrant_head,
  )
  pipework.paint_pipes(back, fountain)

  front = prepare(@in_front, pixels_wide)
  pipework.paint_fittings(front, fountain)
  for wheel in fountain.wheels {
    controls.paint_valve(front, fountain.point_of(wheel.spot), wheel.is_open)
  }
}

// `seconds` is the time since the page opened, and is none if nothing should move.
pub fn Scene.paint(self, pen: Pen, spray: Spray, bed: Garden, seconds: F64?) {
  pen.draw_image(@behind, 0, 0, wall.width, wall.height)
  flowers.paint_rainbow(pen, bed)
  waterworks.paint_bubbles(pen, @currents, seconds else 0.0)
  pen.draw_image(@in_front, 0, 0, wall.width, wall.height)
  for stream in spray.streams { waterworks.paint_stream(pen, stream, seconds is not none) }
  waterworks.paint_drops(pen, spray)
  flowers.paint(pen, bed, seconds else 0.0)
  for stream in spray.streams {
    controls.paint_nozzle(pen, stream.base, stream.way(), stream.hole)
  }
}
