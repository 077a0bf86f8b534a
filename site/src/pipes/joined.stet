// Whether two pipes are joined where they meet, and so need no bridge there. They are if one ends
// on the other, or if some end is on them both.
//
// A crossing has a position on each pipe, so a join's distance from it is measured along them. A
// corner is only near the other pipe, and may be near several passes of it, so there's no one
// position to measure from. There, any join that's close in a straight line counts.
import ./drawing { Drawing, Place, Spot, Stretch }
import ./joins { Join }
import ./point { Point }
import ./polyline { Segment }

// A join that's no further than this from a crossing or a corner is at it.
pub const junction_reach = 22

pub fn are_near(a: Spot, b: Spot) -> Bool {
  a.stroke == b.stroke and (a.along - b.along).abs() <= junction_reach
}

// At a crossing, the join is one pipe's end on the other, as when it pokes just through. The two
// stretches are those that are `close_to` the crossing.
pub fn directly(join: Join, top: Stretch, bottom: Stretch) -> Bool {
  :pipe(end) = join.end else return false
  (top.has(end) and bottom.has(join.onto)) or (bottom.has(end) and top.has(join.onto))
}

// Straight pipes can't part between a crossing and a join, however far apart a shallow angle puts
// those. Round a corner they can, so only a little way counts.
pub fn close_to(segments: [Segment], spot: Spot) -> Stretch {
  along = F64(spot.along)
  first = segments.partition_point(segment => segment.end() + 1.0 <= along)
  last = segments.partition_point(segment => segment.start - 1.0 < along) - 1
  Stretch {
    stroke: spot.stroke,
    from: min(spot.along - junction_reach, segments[first].start.floor().to_int_clamped()),
    to: max(spot.along + junction_reach, segments[last].end().ceil().to_int_clamped()),
  }
}

// At a crossing, one end has joined both pipes. Each list has the joins onto one of them.
pub fn by_one_end(top_joins: [Join], bottom_joins: [Join], over: Spot, under: Spot) -> Bool {
  top_joins.any(top => {
    are_near(top.onto, over)
      and bottom_joins.any(bottom => are_near(bottom.onto, under) and bottom.end == top.end)
  })
}

// A join with its two points, which are found once and then compared with every corner.
pub type PlacedJoin { join: Join, end: Point, onto: Point }

pub fn PlacedJoin.new(drawing: Drawing, join: Join) -> PlacedJoin {
  PlacedJoin { join, end: drawing.point_of(join.end), onto: drawing.point_of(:pipe(join.onto)) }
}

// The strokes that are joined to this one at one of its corners, in either of the two ways.
pub fn at_corner(stroke: Size, corner: Point, all_placed: [PlacedJoin]) -> Set<Size> {
  // Each end that's near ties together its own stroke and those that it's on.
  var tied = Map<Place, List<Size>>()
  for placed in all_placed {
    gap = min(placed.end.distance_to(corner), placed.onto.distance_to(corner))
    if gap > F64(junction_reach) { continue }
    ending: List<Size> = if placed.join.end is :pipe(end) { [end.stroke] } else { [] }
    tied.get_or_insert(placed.join.end, ending).push(placed.join.onto.stroke)
  }

  var found = Set<Size>()
  for _, strokes in tied {
    own = strokes.find(stroke) else continue
    for at, other in strokes {
      if at != own { found.add(other) }
    }
  }

  found
}
