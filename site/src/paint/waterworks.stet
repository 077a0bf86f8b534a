// The moving water: bubbles in the pipes, and jets in the air.
import browser
import math { tau }
import ../motion/arc { Arc }
import ../motion/spray { Spray, Stream }
import ../pipes/drawing { Hole }
import ../pipes/fountain { Fountain }
import ../pipes/point { Point }
import ./brush { Pen, stroke_path }
import ./pipework { bead_gap }

const bubble_gap = 30.0

// The points of a run in the order that its water passes them, and how fast that is.
pub data Current { beads: List<Point>, speed: F64, radius: F64 }

pub fn currents(fountain: Fountain) -> List<Current> {
  fountain.runs.filter(run => run.amount.ml != 0).map(run => {
    radius = fountain.drawing.strokes[run.stroke].bore.radius
    beads = pipework.beads(fountain, run.stroke, run.from, run.to)
    speed = min(60.0 * F64(run.amount.ml.abs()).sqrt() / radius, 260.0)
    Current { beads: if run.amount.ml > 0 { beads } else { beads.reversed() }, speed, radius }
  })
}

pub fn paint_bubbles(pen: Pen, all_currents: [Current], seconds: F64) {
  pen.begin_path()
  for current in all_currents {
    size = 0.7 + 0.17 * current.radius
    var position = (current.speed * seconds).floor_mod(bubble_gap) / F64(bead_gap)
    while position < F64(current.beads.size - 1) {
      index = position.floor().to_int_clamped()
      (from, to) = (current.beads[index], current.beads[index + 1])
      bubble = from + (to - from) * (position - F64(index))
      pen.move_to(bubble.x + size, bubble.y)
      pen.arc(bubble.x, bubble.y, size, 0, tau)
      position += bubble_gap / F64(bead_gap)
    }
  }

  pen.fill_style = "#eafaff"
  pen.fill()
}

table stream_width(hole: Hole) -> F64 {
  :pinprick => 3.6
  :spout    => 7.0
  :gusher   => 13.0
}

// A stream is solid at its nozzle, and fades as it breaks up into drops. If there are none, it
// stays clear all the way down.
pub fn paint_stream(pen: Pen, stream: Stream, has_drops: Bool) {
  if not stream.is_running() { return }
  path = stream.arc()
  flight = path.seconds_to_ground()
  width = stream_width(stream.hole)
  trace_arc(pen, path, flight)
  stroke_path(pen, width + 8.0, "rgb(70 170 255 / 0.09)")
  stroke_path(
    pen,
    width,
    if has_drops { "rgb(110 205 255 / 0.2)" } else { "rgb(130 215 255 / 0.85)" },
  )
  for share in [0.62, 0.48, 0.34, 0.2] {
    trace_arc(pen, path, flight * share)
    stroke_path(pen, width * (0.6 + 0.6 * share), "rgb(160 225 255 / 0.3)")
  }
}

fn trace_arc(pen: Pen, path: Arc, seconds: F64) {
  (pull, end) = (path.start + path.velocity * (seconds / 2.0), path.point_at(seconds))
  pen.begin_path()
  pen.move_to(path.start.x, path.start.y)
  pen.quadratic_curve_to(pull.x, pull.y, end.x, end.y)
}

pub fn paint_drops(pen: Pen, spray: Spray) {
  paint_streaks(pen, spray, none, 2.0, "rgb(190 235 255 / 0.7)")
  paint_streaks(pen, spray, :pinprick, 2.4, "rgb(200 240 255 / 0.85)")
  paint_streaks(pen, spray, :spout, 3.3, "rgb(180 232 255 / 0.85)")
  paint_streaks(pen, spray, :gusher, 4.6, "rgb(165 225 255 / 0.8)")
}

fn paint_streaks(pen: Pen, spray: Spray, hole: Hole?, width: F64, color: Str) {
  pen.begin_path()
  for drop in spray.drops {
    if drop.hole != hole { continue }
    pen.move_to(drop.position.x, drop.position.y)
    pen.line_to(
      drop.position.x - 0.016 * drop.velocity.x,
      drop.position.y - 0.016 * drop.velocity.y,
    )
  }

  stroke_path(pen, width, color)
}
