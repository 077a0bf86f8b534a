part of gauges

spec fn on(stroke: Size, along: Int) -> Place { :pipe(Spot { stroke, along }) }

proof fn stops_have_joints(gauges: Gauges) {
  claim every spot: Spot {
    if is_stop(gauges.drawing, spot.stroke, spot.along) { gauges.plumbed.places.has(:pipe(spot)) }
  } by {
    if spot.along > 0 {
      stops_are_chained(gauges, spot.stroke, 0, spot.along)
    } else {
      stops_are_chained(
        gauges,
        spot.stroke,
        spot.along,
        gauges.drawing.strokes[spot.stroke].line.length(),
      )
    }
  }
}

// Two stops either have a run between them, or another stop.
proof fn stops_are_chained(gauges: Gauges, stroke: Size, from: Int, to: Int) {
  require from < to
    and is_stop(gauges.drawing, stroke, from)
    and is_stop(gauges.drawing, stroke, to)
  claim gauges.plumbed.places.has(on(stroke, from)) and gauges.plumbed.places.has(on(stroke, to))
  decreases to - from

  if is_run(gauges.drawing, stroke, from, to) {
    prove gauges.plumbed.pieces.has(:run(stroke, from, to))
  } else {
    prove every along: Int {
      if from < along < to and is_stop(gauges.drawing, stroke, along) {
        gauges.plumbed.places.has(on(stroke, from)) and gauges.plumbed.places.has(on(stroke, to))
      }
    } by {
      stops_are_chained(gauges, stroke, from, along)
      stops_are_chained(gauges, stroke, along, to)
    }
  }
}
