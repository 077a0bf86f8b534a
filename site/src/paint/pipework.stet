// The pipes and their fittings, which only change when the drawing does.
import browser
import ../pipes/drawing { Spot, Stretch }
import ../pipes/fountain { Fountain }
import ../pipes/hardware { Sleeve }
import ../pipes/point { Point, at }
import ./brush { Pen, disc, line }
import ./colors { Metal, brass, copper, emptiness, shade, tarnish, verdigris, water }

// Points along part of a stroke, this far apart, and one more at its end.
pub const bead_gap = 3

pub fn beads(fountain: Fountain, stroke: Size, from: Int, to: Int) -> List<Point> {
  List.filled_by((to - from).ceil_div(bead_gap) + 1, index => {
    fountain.point_of(Spot { stroke, along: min(from + index * bead_gap, to) })
  })
}

// A pipe has a window all along it, which shows whether there's water inside.
pub fn paint_pipes(pen: Pen, fountain: Fountain) {
  runs = fountain.runs
  for number, stroke in fountain.drawing.strokes {
    radius = stroke.bore.radius
    whole = beads(fountain, number, 0, stroke.line.length())
    shadow(pen, whole, radius, 1.0)
    line(pen, whole, 2.0 * radius + 3.0, copper.edge)
    pen.line_cap = :butt
    for run in runs.filter(run => run.stroke == number) {
      points = beads(fountain, number, run.from, run.to)
      metal = if run.is_wet { copper } else { tarnish }
      tube(pen, points, radius, metal)
      line(pen, points, 0.8 * radius + 2.0, metal.edge)
      line(pen, points, 0.8 * radius, if run.is_wet { water } else { emptiness })
    }

    pen.line_cap = :round
  }
}

fn shadow(pen: Pen, points: [Point], radius: F64, depth: F64) {
  line(pen, points.map(point => point + at(3.0, 6.0) * depth), 2.0 * radius + 4.0, shade)
}

fn tube(pen: Pen, points: [Point], radius: F64, metal: Metal) {
  line(pen, points, 2.0 * radius, metal.body)
  line(pen, points.map(point => point - at(0.6, 0.66) * radius), 0.28 * radius, metal.shine)
}

// An arch goes over all the brass but its own pipe's caps and tees.
pub fn paint_fittings(pen: Pen, fountain: Fountain) {
  var layers = List.filled(fountain.arches.size + 1, List<Sleeve>())
  for fitting in hardware.fittings(fountain) {
    below = fountain.arches.find_last_where(arch => arch.has(fitting.spot))
    layers[below.map(number => number + 1) else 0].extend(fitting.sleeves)
  }

  paint_sleeves(pen, layers[0])
  for number, arch in fountain.arches {
    paint_arch(pen, fountain, arch)
    paint_sleeves(pen, layers[number + 1])
  }
}

fn paint_arch(pen: Pen, fountain: Fountain, arch: Stretch) {
  stroke = fountain.drawing.strokes[arch.stroke]
  points = beads(fountain, arch.stroke, max(arch.from, 0), min(arch.to, stroke.line.length()))
  radius = stroke.bore.radius + 0.5
  pen.line_cap = :butt
  shadow(pen, points, radius, 1.0)
  line(pen, points, 2.0 * radius + 3.0, verdigris.edge)
  tube(pen, points, radius, verdigris)
  pen.line_cap = :round
  if points.size < 2 { return }
  flange(pen, Sleeve { from: points[1], to: points[0], radius }, verdigris)
  flange(
    pen,
    Sleeve { from: points[points.size - 2], to: points[points.size - 1], radius },
    verdigris,
  )
}

// Each coat goes on every sleeve before the next one does, so that those that meet look cast as
// one.
fn paint_sleeves(pen: Pen, sleeves: [Sleeve]) {
  pen.line_cap = :butt
  for (extra, color) in [(3.2, brass.edge), (1.7, brass.body)] {
    for sleeve in sleeves {
      disc(pen, sleeve.from, sleeve.radius + extra, color)
      line(pen, [sleeve.from, sleeve.to], 2.0 * (sleeve.radius + extra), color)
    }
  }

  pen.line_cap = :round
  for sleeve in sleeves {
    disc(pen, sleeve.from - at(0.35, 0.4) * sleeve.radius, 0.3 * sleeve.radius, brass.shine)
  }

  for sleeve in sleeves {
    if sleeve.has_flange { flange(pen, sleeve, brass) }
  }
}

fn flange(pen: Pen, sleeve: Sleeve, metal: Metal) {
  across = (sleeve.to - sleeve.from).upward_normal() * (sleeve.radius + 2.0)
  line(pen, [sleeve.to - across, sleeve.to + across], 5.4, metal.edge)
  line(pen, [sleeve.to - across, sleeve.to + across], 3.0, metal.body)
}
