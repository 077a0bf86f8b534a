// Where a valve goes: the one that comes with a branch, the one that the Valve tool fits, and those
// that a new junction pushes aside. What a shut valve stops is in seats.stet, and how valves are
// seen, turned and rubbed out is in wheels.stet.
import ./drawing { Drawing, Spot, Stroke, Valve }
import ./joins { junctions_on, touch }
import ./point { Point }
import ./polyline { Polyline }
import ./wall

// A valve's wheel covers this much round its middle.
pub const wheel_radius = 15.0

// A valve on a tee would look as if it shut every way through, so it slides until it's this far
// off.
const clearance = 30

// A branch that's shorter than this doesn't come with a valve.
const valved_length = 150

// A branch's own valve is tried this far from the end that's joined, and then a step at a time.
const first_try = 46
const step_between_tries = 4

// It needs this much room from the branch's corners, and from every other pipe and the outlet.
const room_from_corners = 12.0
const room_from_pipes = 44.0

// A new branch comes with a valve, in the first clear place after it leaves the pipe that it joins.
// The drawing doesn't have the line yet.
pub fn for_new_pipe(drawing: Drawing, line: Polyline) -> List<Valve> {
  length = line.length()
  if length < valved_length { return [] }
  is_joined_at_start = is_near_pipe(drawing, line.point_at(0), touch)
  if not is_joined_at_start and not is_near_pipe(drawing, line.point_at(length), touch) {
    return []
  }

  for distance in first_try..length / 2 by step_between_tries {
    along = if is_joined_at_start { distance } else { length - distance }
    point = line.point_at(along)
    is_at_elbow = line.corners.any(corner => corner.distance_to(point) < room_from_corners)
    if not is_at_elbow and not is_near_pipe(drawing, point, room_from_pipes) {
      return [Valve { along }]
    }
  }

  []
}

// The hydrant's outlet counts as a pipe.
fn is_near_pipe(drawing: Drawing, point: Point, reach: F64) -> Bool {
  point.distance_to(wall.outlet) < reach
    or drawing.strokes.any(stroke => stroke.line.nearest(point, reach) is not none)
}

// A valve needs a unit of pipe to itself, so one at the very end goes just before it.
pub fn fit(edit drawing: Drawing, wanted: Spot) {
  junctions = junctions_on(joins.find(drawing), wanted.stroke)
  edit stroke = drawing.strokes[wanted.stroke]
  along = resting_place(stroke.line, junctions, min(wanted.along, stroke.line.length() - 1))
  if stroke.valves.all(valve => valve.along != along) { stroke.valves.push(Valve { along }) }
}

// Slides the valves, on every stroke, that the newest stroke's junctions crowd.
pub fn make_room_for_newest(edit drawing: Drawing) {
  all_joins = joins.find(drawing)
  added = all_joins.filter(join => join.is_on(drawing.strokes.size - 1))
  for number, edit stroke in drawing.strokes {
    if stroke.valves.is_empty() { continue }
    make_room(edit stroke, junctions_on(all_joins, number), junctions_on(added, number))
  }
}

// Slides the valves that the `added` junctions crowd. Any that come to one spot become one, which
// lets water by only if they all did.
fn make_room(edit stroke: Stroke, junctions: [Int], added: [Int]) {
  var kept = List<Valve>()
  for valve in stroke.valves {
    is_crowded = added.any(junction => (junction - valve.along).abs() < clearance)
    along = if is_crowded {
      resting_place(stroke.line, junctions, valve.along)
    } else {
      valve.along
    }

    if kept.find_where(other => other.along == along) is some(index) {
      kept[index].is_open = kept[index].is_open and valve.is_open
    } else {
      kept.push(Valve { ..valve, along })
    }
  }

  stroke.valves = kept
}

fn resting_place(line: Polyline, junctions: [Int], along: Int) -> Int {
  slide(junctions, along, line.length() - 1, leaves_forward(line, along))
}

// `is_forward` is the way to go from right on a junction. A valve takes up the unit of pipe that
// follows its position, so it's past any junction that's at that position or before it.
fn slide(junctions: [Int], from: Int, last: Int, is_forward: Bool) -> Int {
  require 0 <= from <= last and (is_forward or from > 0)
  require junctions.all(junction => 0 <= junction <= last + 1)
  claim 0 <= result <= last

  // It keeps to its side of every junction, and stays where it is if it's clear of them.
  claim every junction in junctions {
    (junction <= result) == if junction == from { is_forward } else { junction < from }
  }

  claim if junctions.all(junction => (junction - from).abs() >= clearance) { result == from }

  // It ends up clear, unless it's at the pipe's end or midway between two junctions.
  claim every junction in junctions {
    (junction - result).abs() >= clearance
      or result == 0
      or result == last
      or any one in junctions {
        any other in junctions { one <= from <= other and result == one + (other - one) / 2 }
      }
  }

  unit = if is_forward or not junctions.has(from) { from } else { from - 1 }
  behind = junctions.filter(junction => junction <= unit).max()
  ahead = junctions.filter(junction => junction > unit).min()
  if behind is some(low) and ahead is some(high) and high - low < 2 * clearance {
    return low + (high - low) / 2
  }

  if behind is some(low) and from - low < clearance { return min(low + clearance, last) }
  if ahead is some(high) and high - from < clearance { return max(high - clearance, 0) }
  from
}

// From a junction, a valve goes whichever way its pipe leads further left, or else further down.
fn leaves_forward(line: Polyline, along: Int) -> Bool {
  if along == 0 { return true }
  (back, on) = (max(along - clearance, 0), min(along + clearance, line.length()))
  lead = line.point_at(on) - line.point_at(back)

  // A corner can be half a unit off its position, which makes the two ways from it seem to differ.
  slack = if line.segment_at(back) == line.segment_at(on) { 0.0 } else { 1.0 }
  if lead.x.abs() > slack { lead.x < 0.0 } else { lead.y > 0.0 }
}
