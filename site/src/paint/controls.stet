// The parts that can be tapped: the hydrant, the valves and the nozzles.
import browser
import math { pi, tau }
import ../motion/spray { nozzle_length }
import ../pipes/drawing { Hole }
import ../pipes/point { Point, at, heading }
import ../pipes/wall { ground, outlet }
import ./brush { Pen, disc, line, ring, stroke_path }

const red = "#e5483c"
const dark_red = "#4d1210"

// `share` is how much of the full pressure the gauge shows, from 0 to 1.
pub fn paint_hydrant(pen: Pen, is_on: Bool, share: F64) {
  x = outlet.x - 66.0
  block(pen, x + 20.0, outlet.y - 15.0, 40.0, 30.0, 4.0)
  block(pen, x - 44.0, outlet.y - 12.0, 24.0, 24.0, 5.0)
  block(pen, x - 5.0, ground - 158.0, 10.0, 26.0, 2.0)
  block(pen, x - 28.0, ground - 140.0, 56.0, 140.0, 26.0)
  line(pen, [at(x - 19.0, ground - 100.0), at(x - 19.0, ground - 22.0)], 4.0, "#ff8f7d")
  block(pen, x - 35.0, ground - 114.0, 70.0, 11.0, 5.0)
  block(pen, x - 38.0, ground - 13.0, 76.0, 18.0, 5.0)
  disc(pen, outlet, 16.0, "#4a3008")
  disc(pen, outlet, 14.0, "#dfa838")
  disc(pen, outlet, 8.0, if is_on { "#35b8f0" } else { "#1c1a1f" })
  paint_valve(pen, at(x, ground - 160.0), is_on, size: 17.0)
  paint_gauge(pen, at(x + 1.0, outlet.y - 6.0), share)
}

fn block(pen: Pen, x: F64, y: F64, width: F64, height: F64, radius: F64) {
  pen.begin_path()
  pen.round_rect(x, y, width, height, radius)
  pen.fill_style = red
  pen.fill()
  stroke_path(pen, 2.5, dark_red)
}

fn paint_gauge(pen: Pen, middle: Point, share: F64) {
  disc(pen, middle, 23.0, dark_red)
  disc(pen, middle, 21.0, "#dfa838")
  disc(pen, middle, 17.5, "#fff6e0")
  for tick in 0..=6 {
    way = dial(F64(tick) / 6.0)
    line(pen, [middle + way * 12.5, middle + way * 15.0], 1.4, "#6b5a48")
  }

  line(pen, [middle, middle + dial(share) * 13.5], 2.6, red)
  disc(pen, middle, 3.0, "#33261d")
}

fn dial(share: F64) -> Point { heading(pi * (0.75 + 1.5 * share)) }

// An open valve is a green wheel. A shut one is red with a bar across it, like a no-entry sign.
pub fn paint_valve(pen: Pen, middle: Point, is_open: Bool, size: F64 = 13.0) {
  disc(pen, middle + at(2.0, 4.0), size + 3.0, "rgb(4 8 18 / 0.4)")
  if not is_open {
    disc(pen, middle, size + 3.5, dark_red)
    disc(pen, middle, size + 2.0, red)
    line(pen, [middle - at(0.6 * size, 0.0), middle + at(0.6 * size, 0.0)], 5.0, "white")
    return
  }

  disc(pen, middle, size + 3.5, "#0d2c17")
  ring(pen, middle, size - 0.5, 4.5, "#62d96b")
  for spoke in 0..5 {
    line(
      pen,
      [middle, middle + heading(tau * F64(spoke) / 5.0 - pi / 2.0) * (size - 1.0)],
      2.6,
      "#62d96b",
    )
  }

  disc(pen, middle, 3.6, "#ffe28e")
}

table nozzle_width(hole: Hole) -> F64 {
  :pinprick => 5.0
  :spout    => 9.0
  :gusher   => 15.0
}

pub fn paint_nozzle(pen: Pen, middle: Point, way: Point, hole: Hole) {
  tip = middle + way * nozzle_length
  width = nozzle_width(hole)
  pen.line_cap = :butt
  line(pen, [middle, tip + way], width + 6.0, "#17283a")
  line(pen, [middle, tip], width + 3.0, "#e9f3fa")
  pen.line_cap = :round
  disc(pen, middle, 7.5 + width / 3.0, "#17283a")
  disc(pen, middle, 6.0 + width / 3.0, "#e9f3fa")
  disc(pen, middle, 2.0 + width / 3.0, "#2b8fd0")
}
