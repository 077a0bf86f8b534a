// A valve on a tee would look as if it shut every way through, so it slides along its pipe until
// it's clear.
import ./drawing { Stroke, Valve }
import ./joins { Join }
import ./polyline { Polyline }

const clearance = 30

// The positions on a stroke that have a tee.
pub fn junctions_on(all_joins: [Join], number: Size) -> List<Int> {
  var found = Set<Int>()
  for join in all_joins {
    if join.onto.stroke == number { found.add(join.onto.along) }
    if join.end is :pipe(end) and end.stroke == number { found.add(end.along) }
  }

  found.keys()
}

// Slides the valves that the `added` junctions crowd. Any that come to one spot become one, which
// lets water by only if they all did.
pub fn make_room(edit stroke: Stroke, junctions: [Int], added: [Int]) {
  var kept = List<Valve>()
  for valve in stroke.valves {
    is_crowded = added.any(junction => (junction - valve.along).abs() < clearance)
    along = if is_crowded {
      resting_place(stroke.line, junctions, valve.along)
    } else {
      valve.along
    }

    if kept.find_where(other => other.along == along) is some(index) {
      kept[index].is_open = kept[index].is_open and valve.is_open
    } else {
      kept.push(Valve { ..valve, along })
    }
  }

  stroke.valves = kept
}

pub fn resting_place(line: Polyline, junctions: [Int], along: Int) -> Int {
  slide(junctions, along, line.length() - 1, leaves_forward(line, along))
}

// `is_forward` is the way to go from right on a junction. A valve takes up the unit of pipe that
// follows its position, so it's past any junction that's at that position or before it.
fn slide(junctions: [Int], from: Int, last: Int, is_forward: Bool) -> Int {
  require 0 <= from <= last and (is_forward or from > 0)
  require junctions.all(junction => 0 <= junction <= last + 1)
  claim 0 <= result <= last

  // It keeps to its side of every junction, and stays where it is if it's clear of them.
  claim every junction in junctions {
    (junction <= result) == if junction == from { is_forward } else { junction < from }
  }

  claim if junctions.all(junction => (junction - from).abs() >= clearance) { result == from }

  // It ends up clear, unless it's at the pipe's end or midway between two junctions.
  claim every junction in junctions {
    (junction - result).abs() >= clearance
      or result == 0
      or result == last
      or any one in junctions {
        any other in junctions { one <= from <= other and result == one + (other - one) / 2 }
      }
  }

  unit = if is_forward or not junctions.has(from) { from } else { from - 1 }
  behind = junctions.filter(junction => junction <= unit).max()
  ahead = junctions.filter(junction => junction > unit).min()
  if behind is some(low) and ahead is some(high) and high - low < 2 * clearance {
    return low + (high - low) / 2
  }

  if behind is some(low) and from - low < clearance { return min(low + clearance, last) }
  if ahead is some(high) and high - from < clearance { return max(high - clearance, 0) }
  from
}

// From a junction, a valve goes whichever way its pipe leads further left, or else further down.
fn leaves_forward(line: Polyline, along: Int) -> Bool {
  if along == 0 { return true }
  (back, on) = (max(along - clearance, 0), min(along + clearance, line.length()))
  lead = line.point_at(on) - line.point_at(back)

  // A corner can be half a unit off its position, which makes the two ways from it seem to differ.
  slack = if line.segment_at(back) == line.segment_at(on) { 0.0 } else { 1.0 }
  if lead.x.abs() > slack { lead.x < 0.0 } else { lead.y > 0.0 }
}
