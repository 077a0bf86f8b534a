// Where one pipe passes across another, the later one hops over it. A bridge is only something to
// see, since the water already has no way from one to the other (plumbing.stet).
import math { pi }
import ./drawing { Drawing, Spot }
import ./joins { Join, touch }
import ./point { Point }
import ./polyline { Segment }

// A hop starts and ends this far from its middle.
pub const half_span = 30

const rise = 17.0

// `side` is the direction that the upper pipe bulges in.
pub data Bridge { over: Spot, under: Spot, side: Point }

pub fn find(drawing: Drawing, all_joins: [Join]) -> List<Bridge> {
  lines = drawing.strokes.map(stroke => stroke.line.segments())
  var bridges = List<Bridge>()
  for upper in 0..lines.size {
    for lower in 0..=upper {
      for bridge in between(lines, upper, lower) {
        if not all_joins.any(join => is_at(join, bridge)) { bridges.push(bridge) }
      }
    }
  }

  bridges
}

fn between(lines: [List<Segment>], upper: Size, lower: Size) -> List<Bridge> {
  var found = List<Bridge>(), seen = Set<(Spot, Spot)>()
  for index, top in lines[upper] {
    // Within one stroke, a segment can only cross those before the one that it follows.
    count = if lower == upper { max(index - 1, 0) } else { lines[lower].size }
    for bottom in lines[lower][..count] {
      point = crossing(top, bottom) else continue
      over = Spot { stroke: upper, along: top.project(point).round().to_int_clamped() }
      under = Spot { stroke: lower, along: bottom.project(point).round().to_int_clamped() }

      // The segments on each side of a repeated corner touch, though they only follow each other.
      if over == under { continue }

      // A crossing at a corner is found for the segments on both sides of it.
      if not seen.add((over, under)) { continue }
      found.push(Bridge { over, under, side: top.direction().upward_normal() })
    }
  }

  found
}

fn crossing(a: Segment, b: Segment) -> Point? {
  (along_a, along_b, apart) = (a.to - a.from, b.to - b.from, b.from - a.from)
  turn = along_a.cross(along_b)
  if turn == 0.0 { return none }
  (share_a, share_b) = (apart.cross(along_b) / turn, apart.cross(along_a) / turn)
  if 0.0 <= share_a <= 1.0 and 0.0 <= share_b <= 1.0 { a.from + along_a * share_a } else { none }
}

// An end that pokes just through a pipe has joined it, and hasn't passed across.
fn is_at(join: Join, bridge: Bridge) -> Bool {
  :pipe(end) = join.end else return false
  (are_close(end, bridge.over) and are_close(join.onto, bridge.under))
    or (are_close(end, bridge.under) and are_close(join.onto, bridge.over))
}

fn are_close(a: Spot, b: Spot) -> Bool {
  a.stroke == b.stroke and F64((a.along - b.along).abs()) <= 1.5 * touch
}

// How far the bridges move a spot from its stroke's middle line. Hops that overlap make one arch.
pub fn lift(bridges: [Bridge], spot: Spot) -> Point {
  var offset = Point {}, total = 0.0
  for bridge in bridges {
    distance = (bridge.over.along - spot.along).abs()
    if bridge.over.stroke != spot.stroke or distance >= half_span { continue }
    weight = (1.0 + (pi * (F64(distance) / F64(half_span)).pow(1.6)).cos()) / 2.0
    offset = offset + bridge.side * weight
    total += weight
  }

  offset * (rise / max(total, 1.0))
}
