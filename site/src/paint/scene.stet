// Puts the picture together. What only changes with the drawing is painted once, on two layers.
import browser
import ../pipes/drawing { Spot }
import ../pipes/fountain { Fountain }
import ../pipes/point { heading }
import ../pipes/wall
import ../water/network { hydrant_head }
import ./backdrop
import ./brush { Pen }
import ./controls
import ./pipework

pub data Layers { behind: HTMLCanvasElement, in_front: HTMLCanvasElement }

// Sizes a canvas, which wipes it, and returns a pen that draws in the wall's units.
pub fn prepare(canvas: HTMLCanvasElement, pixels_wide: Int) -> Pen {
  scale = F64(pixels_wide) / wall.width
  canvas.width = pixels_wide
  canvas.height = (wall.height * scale).round()
  pen = canvas.get_context("2d") else panic("this browser has no 2D canvas")
  pen.scale(scale, scale)
  pen.line_cap = :round
  pen.line_join = :round
  pen
}

pub fn Layers.new() -> Layers {
  Layers { behind: document.create_element("canvas"), in_front: document.create_element("canvas") }
}

pub fn Layers.repaint(self, fountain: Fountain, pixels_wide: Int) {
  back = prepare(@behind, pixels_wide)
  backdrop.paint(back)
  pipework.paint_pipes(back, fountain)
  controls.paint_hydrant(
    back,
    fountain.drawing.is_hydrant_on,
    fountain.outlet_pressure() / hydrant_head,
  )

  front = prepare(@in_front, pixels_wide)
  pipework.paint_fittings(front, fountain)
  for number, stroke in fountain.drawing.strokes {
    for valve in stroke.valves {
      controls.paint_valve(
        front,
        fountain.point_of(Spot { stroke: number, along: valve.along }),
        valve.is_open,
      )
    }
  }

  for jet in fountain.jets() {
    controls.paint_nozzle(
      front,
      fountain.point_of(jet.spot),
      heading(F64(jet.prick.aim).to_radians()),
      jet.prick.hole,
    )
  }
}

pub fn paint(pen: Pen, layers: Layers) {
  pen.draw_image(layers.behind, 0, 0, wall.width, wall.height)
  pen.draw_image(layers.in_front, 0, 0, wall.width, wall.height)
}
