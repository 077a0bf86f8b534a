// What the rules mean, in terms of the drawing alone. None of this is ever run. It's kept apart
// from plumbing.stet, which is proved to agree with it, so that one slip can't change both.
import ./drawing { Drawing, Place, Spot }
import ./joins { Join, ends_on }
import ./seats { is_join_shut, is_shut }

pub spec fn is_pricked(drawing: Drawing, place: Place) -> Bool {
  :pipe(spot) = place else return false
  stroke = drawing.strokes.get(spot.stroke) else return false
  any prick in stroke.pricks { prick.along == spot.along }
}

// Something happens to the water at an end, a prick, each side of a valve or a shut one's seat, and
// where an end lands.
pub spec fn is_stop(drawing: Drawing, number: Size, along: Int) -> Bool {
  stroke = drawing.strokes.get(number) else return false
  along == 0
    or along == stroke.line.length()
    or (any prick in stroke.pricks { prick.along == along })
    or (any valve in stroke.valves { valve.along == along or valve.along + 1 == along })
    or is_shut(drawing, Spot { stroke: number, along })
    or (along > 0 and is_shut(drawing, Spot { stroke: number, along: along - 1 }))
    or any end: Place { ends_on(drawing, end, Spot { stroke: number, along }) }
}

// A run goes from one stop on a stroke to the next.
pub spec fn is_run(drawing: Drawing, number: Size, from: Int, to: Int) -> Bool {
  from < to
    and is_stop(drawing, number, from)
    and is_stop(drawing, number, to)
    and every along: Int {
      if from < along < to { not is_stop(drawing, number, along) }
    }
}

// Two positions on a stroke are on the same side of each seat that a shut valve has in it. A seat
// is the unit of pipe that follows its position.
pub spec fn is_clear(drawing: Drawing, number: Size, one: Int, other: Int) -> Bool {
  number < drawing.strokes.size and every along: Int {
    if is_shut(drawing, Spot { stroke: number, along }) { (along < one) == (along < other) }
  }
}

// Water can go from one place to the other, through the hydrant, along a stroke or through a join.
pub spec fn is_open_way(drawing: Drawing, from: Place, to: Place) -> Bool {
  (from == :main and to == :outlet and drawing.is_hydrant_on)
    or is_along_pipe(drawing, from, to)
    or (to is :pipe(onto) and is_open_join(drawing, from, onto))
    or (from is :pipe(onto) and is_open_join(drawing, to, onto))
}

pub spec fn is_open_join(drawing: Drawing, end: Place, onto: Spot) -> Bool {
  ends_on(drawing, end, onto) and not is_join_shut(drawing, Join { end, onto })
}

pub spec fn is_along_pipe(drawing: Drawing, from: Place, to: Place) -> Bool {
  from is :pipe(start)
    and to is :pipe(finish)
    and start.stroke == finish.stroke
    and is_clear(drawing, start.stroke, start.along, finish.along)
}

// A plain Int has only 64 bits, but this count has no limit.
pub spec data Steps { count: Int }

pub spec fn is_within(drawing: Drawing, place: Place, steps: Int) -> Bool {
  place == :main
    or (steps > 0 and any from: Place {
      is_open_way(drawing, from, place) and is_within(drawing, from, steps - 1)
    })
}

// Some number of open ways lead to the place from the main.
pub spec fn has_route(drawing: Drawing, place: Place) -> Bool {
  any steps: Steps { is_within(drawing, place, steps.count) }
}

pub proof fn hydrant_cuts_every_route(drawing: Drawing) {
  claim if not drawing.is_hydrant_on {
    every spot: Spot { not has_route(drawing, :pipe(spot)) }
  }

  prove every spot: Spot {
    every steps: Steps {
      if not drawing.is_hydrant_on and is_within(drawing, :pipe(spot), steps.count) { false }
    }
  } by {
    only_the_main_is_wet(drawing, :pipe(spot), steps.count)
  }
}

proof fn only_the_main_is_wet(drawing: Drawing, place: Place, steps: Int) {
  require not drawing.is_hydrant_on and is_within(drawing, place, steps)
  claim place == :main
  decreases steps

  prove every from: Place {
    if steps > 0 and is_within(drawing, from, steps - 1) { from == :main }
  } by {
    only_the_main_is_wet(drawing, from, steps - 1)
  }
}
