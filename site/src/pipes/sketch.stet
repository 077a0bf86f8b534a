// Turns a wobbly line into straight lengths of pipe, and pulls its ends onto whatever they're near.
import ./bridges { Bridge }
import ./drawing { Drawing, Spot, Stroke }
import ./fountain { Fountain }
import ./hydrant
import ./joins
import ./point { Point }
import ./polyline { Polyline, Segment }
import ./wall

// A line may stray this far from a straight pipe before it needs an elbow.
const wobble = 6.5

// Two elbows need this much room between them.
const shortest_segment = 24.0

// A pipe that's off level or upright by no more than this, and isn't steep, is squared up.
const slant = 14.0

// The result is none if there's too little to make a pipe from. An end within `reach` of a pipe or
// the hydrant is moved onto it.
pub fn straighten(trail: [Point], fountain: Fountain, reach: F64) -> Polyline? {
  var corners = spaced(outside_hydrant(simplified(trail.map(wall.keep_inside))))
  if corners.size < 2 { return none }

  last = corners.size - 1
  (start, finish) = (corners[0], corners[last])

  // A ring that's begun beside a pipe is meant to join it, so the start ignores the finish here.
  start_gap = gap_to_itself(corners.reversed(), start, reach, skipped: reach)
  anchor = snap_end(fountain, start, start, start_gap, reach)
  corners[0] = anchor else start
  square_up(edit corners)

  squared = corners[last]
  corners[last] = snap_end(fountain, finish, squared, gap_to_itself(corners, finish, reach), reach)
    else snap_to_itself(corners, squared, reach)
    else snap_to_itself(corners, finish, reach)
    else squared
  if anchor is none {
    corners[0] = snap_to_itself(corners.reversed(), start, reach) else start
  }

  line = Polyline { corners: corners.map(corner => corner.rounded()) }
  if F64(line.length()) < shortest_segment { none } else { line }
}

// The ends that a new line would join if it were added to the drawing. They're its own, and any
// that it would pick up on its way.
pub fn joined_ends(fountain: Fountain, line: Polyline) -> List<Point> {
  number = fountain.drawing.strokes.size
  drawing = Drawing { strokes: fountain.drawing.strokes + [Stroke { line }] }
  var found = List<Point>()
  for end in joins.ends(drawing) {
    (point, first) = match end {
      :pipe(spot) if spot.stroke == number => (line.point_at(spot.along), 0)
      :pipe(spot) => (fountain.point_of(spot), number)
      else => (wall.outlet, number)
    }

    for other in first..=number {
      is_joined = not joins.landings(drawing, end, other).is_empty()
      if is_joined and not found.has(point) { found.push(point) }
    }
  }

  found
}

// Where an end joins the rest of the drawing. If it was `drawn` on a pipe, neither being `squared`
// up nor anything else that's near may pull it off, so it's none if that pipe is its own.
fn snap_end(fountain: Fountain, drawn: Point, squared: Point, own_gap: F64, reach: F64) -> Point? {
  drawing = fountain.drawing
  if bridge_at(fountain, drawn) is some(bridge) { return drawing.point_of(:pipe(bridge.over)) }

  var under: Spot? = none, gap = min(joins.touch, drawn.distance_to(wall.outlet))
  for number, stroke in drawing.strokes {
    along = stroke.line.nearest(drawn, gap) else continue
    (under, gap) = (Spot { stroke: number, along }, stroke.line.point_at(along).distance_to(drawn))
  }

  if own_gap < gap { return none }
  offers = [squared, drawn].filter_map(
    point => unhidden(fountain, try snap(drawing, point, reach)).rounded()
  )
  spot = under else return offers.first()
  pipe = drawing.strokes[spot.stroke].line
  offers.first_where(offer => pipe.nearest(offer, joins.touch) is not none)
    else pipe.point_at(spot.along)
}

// The nearest bridge of the arch that shows at a point. The hydrant's outlet is never on one.
fn bridge_at(fountain: Fountain, point: Point) -> Bridge? {
  if point == wall.outlet { return none }
  (arch, _) = try fountain.arch_at(point)
  path = fountain.drawing.strokes[arch.stroke].line.points()
  fountain.bridges
    .filter(bridge => arch.has(bridge.over))
    .min_by(bridge => path[bridge.over.along].distance_to(point))
}

// An end that's pulled onto the pipe that an arch hides would seem to be on the arch.
fn unhidden(fountain: Fountain, end: Point) -> Point {
  bridge = bridge_at(fountain, end) else return end
  is_on_lower = fountain.drawing.strokes[bridge.under.stroke].line.nearest(end, 1.0) is not none
  if is_on_lower { fountain.drawing.point_of(:pipe(bridge.over)) } else { end }
}

// The nearest place to a point where an end would join something. A loose end is preferred to the
// side of a pipe, since someone who comes near one means to carry on from it.
fn snap(drawing: Drawing, point: Point, reach: F64) -> Point? {
  if hydrant.covers(point) { return wall.outlet }
  ends = joins.ends(drawing).map(end => drawing.point_of(end))
  sides = drawing.strokes.filter_map(
    stroke => stroke.line.point_at(try stroke.line.nearest(point, reach))
  )

  // The sides were found within reach, though rounding to a whole position may put one just
  // outside.
  closest(ends, point, reach) else sides.min_by(side => side.distance_to(point))
}

fn closest(points: [Point], to: Point, reach: F64) -> Point? {
  points.filter(point => point.distance_to(to) < reach).min_by(point => point.distance_to(to))
}

// Where the last corner should go from `end` to close a loop, as in an O or a P.
fn snap_to_itself(corners: [Point], end: Point, reach: F64) -> Point? {
  line = Polyline { corners }
  along = try line.nearest(end, reach, high: last_to_loop_onto(line, reach))
  if F64(along) < reach { corners[0] } else { line.point_at(along) }
}

// How far `end` is from closing a loop, anywhere but in the line's first `skipped` units.
fn gap_to_itself(corners: [Point], end: Point, reach: F64, skipped: F64 = 0.0) -> F64 {
  line = Polyline { corners }
  along = line.nearest(
    end,
    reach,
    low: skipped.to_int_clamped(),
    high: last_to_loop_onto(line, reach),
  ) else return F64.infinity()
  line.point_at(along).distance_to(end)
}

fn last_to_loop_onto(line: Polyline, reach: F64) -> Int {
  line.length() - (3.0 * reach).to_int_clamped()
}

// A line that starts or finishes on the hydrant goes straight to its outlet.
fn outside_hydrant(trail: [Point]) -> List<Point> {
  from_outlet(from_outlet(trail).reversed()).reversed()
}

// Corners near the outlet are left out too, or the pipe would double back to meet the line. The
// line's other end is kept, however near it is.
fn from_outlet(trail: [Point]) -> List<Point> {
  if not hydrant.covers(trail.first() else return []) { return trail }
  last = trail.size - 1
  clear = trail.find_where(
    point => not hydrant.covers(point) and point.distance_to(wall.outlet) > 50.0
  ) else last
  if hydrant.covers(trail[clear]) { [] } else { [wall.outlet] + trail[clear..] }
}

// Ramer, Douglas and Peucker's method: keep the point that strays most, and do the same each side.
fn simplified(trail: [Point]) -> List<Point> {
  var corners: List<Point> = [trail.first() else return []]
  var from: Size = 0, pending: List<Size> = [trail.size - 1]
  while pending.last() is some(to) {
    if worst_stray(trail, from, to) is some(middle) {
      pending.push(middle)
    } else {
      corners.push(trail[to])
      from = to
      _ = pending.pop()
    }
  }

  corners
}

fn worst_stray(trail: [Point], from: Size, to: Size) -> Size? {
  chord = Segment { from: trail[from], to: trail[to] }
  var worst: Size? = none, furthest = wobble
  for index in from + 1..to {
    stray = chord.distance_to(trail[index])
    if stray > furthest { (worst, furthest) = (index, stray) }
  }

  worst
}

// Drops the corners that crowd the one before, but keeps both ends where they are.
fn spaced(corners: [Point]) -> List<Point> {
  var kept: List<Point> = [corners.first() else return []]
  for corner in corners[1..] {
    if corner.distance_to(kept[kept.size - 1]) >= shortest_segment { kept.push(corner) }
  }

  if kept.size > 1 { kept[kept.size - 1] = corners[corners.size - 1] }
  kept
}

fn square_up(edit corners: List<Point>) {
  for index in 1..corners.size {
    step = corners[index] - corners[index - 1]
    if step.y.abs() <= min(slant, 0.16 * step.x.abs()) { corners[index].y = corners[index - 1].y }
    if step.x.abs() <= min(slant, 0.16 * step.y.abs()) { corners[index].x = corners[index - 1].x }
  }
}
