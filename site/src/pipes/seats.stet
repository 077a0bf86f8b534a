// Where a valve stops the water. Pipes that lie along each other look like one, so it has a seat in
// each of them, as well as in its own. A seat is the unit of pipe that follows its spot.
import ./drawing { Drawing, Spot, Valve }
import ./joins { Join }
import ./point { Point }
import ./polyline { Segment }
import ./valves { wheel_radius }

// Some shut valve has a seat here.
pub spec fn is_shut(drawing: Drawing, seat: Spot) -> Bool {
  opaque

  claim if result { is_on_pipe(drawing, seat) }

  any number, stroke in drawing.strokes { is_shut_by(drawing, number, stroke.valves, seat) }
}

spec fn is_shut_by(drawing: Drawing, number: Size, valves: [Valve], seat: Spot) -> Bool {
  any valve in valves {
    own = Spot { stroke: number, along: valve.along }
    not valve.is_open and (seat == own or find(drawing, own).has(seat))
  }
}

spec fn is_on_pipe(drawing: Drawing, seat: Spot) -> Bool {
  drawing.strokes.get(seat.stroke) is some(stroke) and 0 <= seat.along < stroke.line.length()
}

pub proof fn own_seats_are_shut(drawing: Drawing) {
  claim every number, stroke in drawing.strokes {
    every valve in stroke.valves {
      valve.is_open or is_shut(drawing, Spot { stroke: number, along: valve.along })
    }
  }
}

pub spec fn are_shut_in(drawing: Drawing, shut: Set<Spot>) -> Bool {
  every seat: Spot { shut.has(seat) == is_shut(drawing, seat) }
}

pub fn all_shut(drawing: Drawing) -> Set<Spot> {
  claim are_shut_in(drawing, result)

  var shut = List<Spot>()
  for number, stroke in drawing.strokes {
    invariant every seat: Spot {
      shut.has(seat) == any done in 0..number {
        is_shut_by(drawing, done, drawing.strokes[done].valves, seat)
      }
    }

    spec earlier = shut
    for at, valve in stroke.valves {
      invariant every seat: Spot {
        shut.has(seat)
          == (earlier.has(seat) or is_shut_by(drawing, number, stroke.valves[..at], seat))
      }

      if not valve.is_open {
        shut.append(find(drawing, Spot { stroke: number, along: valve.along }))
      }
    }
  }

  Set.of(shut)
}

// A valve's own seat, and the nearest unit of each straight part that lies along under its wheel.
pub fn find(drawing: Drawing, valve: Spot) -> List<Spot> {
  claim result.has(valve)
  claim every seat in result { seat == valve or is_on_pipe(drawing, seat) }

  (wheel, own) = under_wheel(drawing, valve)
  var found: List<Spot> = [valve]
  for number, stroke in drawing.strokes {
    last = stroke.line.length() - 1
    for part in stroke.line.segments() {
      if part.distance_to(wheel) >= wheel_radius { continue }
      if own.any(mine => (number, part) != (valve.stroke, mine) and lies_along(part, mine)) {
        along = part.project(wheel).floor().to_int_clamped(0, last)
        found.push(Spot { stroke: number, along })
      }
    }
  }

  found
}

pub spec fn is_join_shut(drawing: Drawing, join: Join) -> Bool {
  opaque

  shut_joins(drawing).has(join)
}

// A join can span a gap, so one may lie along a shut valve's pipe and reach right past its wheel.
pub fn shut_joins(drawing: Drawing) -> Set<Join> {
  var wheels = List<(Point, List<Segment>)>()
  for number, stroke in drawing.strokes {
    for valve in stroke.valves.filter(valve => not valve.is_open) {
      wheels.push(under_wheel(drawing, Spot { stroke: number, along: valve.along }))
    }
  }

  if wheels.is_empty() { return Set<Join>() }
  Set.of(joins.find(drawing).filter(join => {
    span = Segment { from: drawing.point_of(join.end), to: drawing.point_of(:pipe(join.onto)) }
    wheels.any(((wheel, own)) => {
      0.0 < span.project(wheel) < span.length()
        and span.distance_to(wheel) < wheel_radius
        and own.any(mine => is_parallel(span, mine))
    })
  }))
}

// The middle of a valve's wheel, and the parts of its own pipe that are under it.
fn under_wheel(drawing: Drawing, valve: Spot) -> (Point, List<Segment>) {
  line = drawing.strokes[valve.stroke].line
  middle = F64(valve.along) + 0.5
  own = line.segments()
    .filter(part => part.start < middle + wheel_radius and part.end() > middle - wheel_radius)
  (line.segment_at(valve.along).point_at(middle), own)
}

// A part that only carries on from the other's end isn't beside it.
fn lies_along(part: Segment, other: Segment) -> Bool {
  is_parallel(part, other) and (other.project(part.from) - other.project(part.to)).abs() >= 1.0
}

// It's near enough if it goes more than twice as far along the other as across it.
fn is_parallel(part: Segment, other: Segment) -> Bool {
  (way, other_way) = (part.to - part.from, other.to - other.from)
  way.dot(other_way).abs() > 2.0 * way.cross(other_way).abs()
}
