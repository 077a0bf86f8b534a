// The valves as they're seen and tapped. Two that are too close to tell apart share one wheel, or
// else an open one could hide one that's shut.
import ./drawing { Drawing, Spot, Valve }
import ./joins { Join, junctions_on }
import ./point { Point }
import ./seats
import ./valves { wheel_radius }

// Two valves are too close if each one's middle is under the other's wheel. A hair is taken off,
// since two that are exactly that far along a slanting pipe can come out closer.
const crowding = wheel_radius - 1e-6

// `positions` has those of the valves that it stands for, which are all on its spot's stroke.
pub data Wheel { spot: Spot, is_open: Bool, positions: List<Int> }

data Placed { valve: Valve, point: Point }

// Each valve on the stroke with this number is in one of these.
fn on(drawing: Drawing, all_joins: [Join], number: Size) -> List<Wheel> {
  stroke = drawing.strokes[number]
  junctions = junctions_on(all_joins, number)
  var left = stroke.valves.map(valve => Placed { valve, point: stroke.line.point_at(valve.along) })
  var found = List<Wheel>()
  while not left.is_empty() {
    var crowd: List<Placed> = [left.remove(0)]
    while left.find_where(next => crowd.any(member => {
      member.point.distance_to(next.point) < crowding
        and not is_parted(junctions, member.valve.along, next.valve.along)
    })) is some(index) {
      crowd.push(left.remove(index))
    }

    found.push(wheel_of(crowd, number))
  }

  found
}

// A valve is past any junction that's at its position.
fn is_parted(junctions: [Int], one: Int, other: Int) -> Bool {
  junctions.any(junction => (junction <= one) != (junction <= other))
}

// It's at the middlemost valve, or the middlemost shut one, since that's where the water stops.
fn wheel_of(crowd: [Placed], stroke: Size) -> Wheel {
  lead = crowd.min_by(one => {
    (one.valve.is_open, crowd.sum(other => (other.valve.along - one.valve.along).abs()))
  }) else panic("a crowd has a valve")

  Wheel {
    spot: Spot { stroke, along: lead.valve.along },
    is_open: crowd.all(member => member.valve.is_open),
    positions: crowd.map(member => member.valve.along),
  }
}

// The wheels that show. An open one doesn't, while a shut one that's over it stops its pipe.
pub fn find(drawing: Drawing, all_joins: [Join]) -> List<Wheel> {
  numbers = List.filled_by(drawing.strokes.size, number => number)
  all = numbers.flat_map(number => on(drawing, all_joins, number))
  junctions = numbers.map(number => junctions_on(all_joins, number))
  var shown = all.map(wheel => (copy wheel, drawing.point_of(:pipe(wheel.spot))))
  for shut in all.filter(wheel => not wheel.is_open) {
    (middle, stops) = (drawing.point_of(:pipe(shut.spot)), seats.find(drawing, shut.spot))
    shown.retain(((wheel, point)) => {
      Spot { stroke, along } = wheel.spot
      is_covered = wheel.is_open
        and point.distance_to(middle) < crowding
        and stops.any(
          seat => seat.stroke == stroke and not is_parted(junctions[stroke], seat.along, along)
        )
      not is_covered
    })
  }

  shown.map(((wheel, _)) => copy wheel)
}

// Turns all the valves that share a wheel with this one.
pub fn turn(edit drawing: Drawing, spot: Spot) {
  wheel = wheel_for(drawing, spot) else return
  for edit valve in drawing.strokes[spot.stroke].valves {
    if wheel.positions.has(valve.along) { valve.is_open = not wheel.is_open }
  }
}

pub fn remove(edit drawing: Drawing, spot: Spot) {
  wheel = wheel_for(drawing, spot) else return
  drawing.strokes[spot.stroke].valves.retain(valve => not wheel.positions.has(valve.along))
}

fn wheel_for(drawing: Drawing, valve: Spot) -> Wheel? {
  on(drawing, joins.find(drawing), valve.stroke)
    .first_where(wheel => wheel.positions.has(valve.along))
}
