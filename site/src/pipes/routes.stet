// What the rules mean, in terms of the drawing alone. None of this is ever run, and it shares no
// code with plumbing.stet, which is proved to agree with it.
import ./drawing { Drawing, Place, Spot }
import ./joins { ends_on }

pub spec fn is_pricked(drawing: Drawing, place: Place) -> Bool {
  :pipe(spot) = place else return false
  stroke = drawing.strokes.get(spot.stroke) else return false
  any prick in stroke.pricks { prick.along == spot.along }
}

// Something happens to the water at an end, a prick, each side of a valve, and where an end lands.
pub spec fn is_stop(drawing: Drawing, number: Size, along: Int) -> Bool {
  stroke = drawing.strokes.get(number) else return false
  along == 0
    or along == stroke.line.length()
    or (any prick in stroke.pricks { prick.along == along })
    or (any valve in stroke.valves { valve.along == along or valve.along + 1 == along })
    or any end: Place { ends_on(drawing, end, Spot { stroke: number, along }) }
}

// A run goes from one stop on a stroke to the next.
pub spec fn is_run(drawing: Drawing, number: Size, from: Int, to: Int) -> Bool {
  from < to
    and is_stop(drawing, number, from)
    and is_stop(drawing, number, to)
    and every along: Int {
      if from < along < to { not is_stop(drawing, number, along) }
    }
}

// Two positions on a stroke are on the same side of each of its shut valves.
pub spec fn is_clear(drawing: Drawing, number: Size, one: Int, other: Int) -> Bool {
  stroke = drawing.strokes.get(number) else return false
  every valve in stroke.valves {
    valve.is_open or (valve.along < one) == (valve.along < other)
  }
}
