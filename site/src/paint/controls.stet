// The parts that can be tapped: the hydrant, the valves and the nozzles.
import browser
import math { pi, tau }
import ../motion/spray { nozzle_length }
import ../pipes/drawing { Hole }
import ../pipes/hydrant { Block }
import ../pipes/point { Point, at, heading }
import ../pipes/wall { outlet }
import ./brush { Pen, disc, line, ring, stroke_path }
import ./colors { brass, emptiness, shade, water }

const red = "#e5483c"
const dark_red = "#4d1210"

// `share` is how much of the full pressure the gauge shows, from 0 to 1.
pub fn paint_hydrant(pen: Pen, is_on: Bool, share: F64) {
  for part in [hydrant.spout, hydrant.stub, hydrant.stem, hydrant.barrel] { paint_block(pen, part) }
  shine = at(hydrant.barrel.left + 9.0, hydrant.barrel.top + 40.0)
  line(pen, [shine, shine + at(0.0, 78.0)], 4.0, "#ff8f7d")
  for part in [hydrant.collar, hydrant.foot] { paint_block(pen, part) }
  disc(pen, outlet, 16.0, brass.edge)
  disc(pen, outlet, 14.0, brass.body)
  disc(pen, outlet, 8.0, if is_on { water } else { emptiness })
  paint_valve(pen, hydrant.wheel, is_on, size: hydrant.wheel_size)
  paint_gauge(pen, hydrant.gauge, share)
}

fn paint_block(pen: Pen, block: Block) {
  pen.begin_path()
  pen.round_rect(block.left, block.top, block.width, block.height, block.rounding)
  pen.fill_style = red
  pen.fill()
  stroke_path(pen, 2.5, dark_red)
}

fn paint_gauge(pen: Pen, middle: Point, share: F64) {
  disc(pen, middle, 23.0, dark_red)
  disc(pen, middle, 21.0, brass.body)
  disc(pen, middle, 17.5, "#fff6e0")
  for tick in 0..=6 {
    way = dial(F64(tick) / 6.0)
    line(pen, [middle + way * 12.5, middle + way * 15.0], 1.4, "#6b5a48")
  }

  line(pen, [middle, middle + dial(share) * 13.5], 2.6, red)
  disc(pen, middle, 3.0, "#33261d")
}

fn dial(share: F64) -> Point { heading(pi * (0.75 + 1.5 * share)) }

// An open valve is a green wheel. A shut one is red with a bar across it, like a no-entry sign.
pub fn paint_valve(pen: Pen, middle: Point, is_open: Bool, size: F64 = 13.0) {
  disc(pen, middle + at(2.0, 4.0), size + 3.0, shade)
  if not is_open {
    disc(pen, middle, size + 3.5, dark_red)
    disc(pen, middle, size + 2.0, red)
    line(pen, [middle - at(0.6 * size, 0.0), middle + at(0.6 * size, 0.0)], 5.0, "white")
    return
  }

  disc(pen, middle, size + 3.5, "#0d2c17")
  ring(pen, middle, size - 0.5, 4.5, "#62d96b")
  for spoke in 0..5 {
    line(
      pen,
      [middle, middle + heading(tau * F64(spoke) / 5.0 - pi / 2.0) * (size - 1.0)],
      2.6,
      "#62d96b",
    )
  }

  disc(pen, middle, 3.6, brass.shine)
}

table nozzle_width(hole: Hole) -> F64 {
  :pinprick => 5.0
  :spout    => 9.0
  :gusher   => 15.0
}

pub fn paint_nozzle(pen: Pen, middle: Point, way: Point, hole: Hole) {
  tip = middle + way * nozzle_length
  width = nozzle_width(hole)
  pen.line_cap = :butt
  line(pen, [middle, tip + way], width + 6.0, "#17283a")
  line(pen, [middle, tip], width + 3.0, "#e9f3fa")
  pen.line_cap = :round
  disc(pen, middle, 7.5 + width / 3.0, "#17283a")
  disc(pen, middle, 6.0 + width / 3.0, "#e9f3fa")
  disc(pen, middle, 2.0 + width / 3.0, "#2b8fd0")
}
