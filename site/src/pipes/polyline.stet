// The middle line of a stroke. A position on one is `along`, a whole distance from its start.
import json { Json }
import ./point { Point }
import ./wall

pub data Polyline { corners: List<Point> } where corners.size >= 2 and corners.all(wall.is_inside)
pub Polyline is Json

// One straight part, which begins `start` from the start of its line.
pub data Segment { from: Point, to: Point, start: F64 = 0.0 }

pub fn Segment.length(self) -> F64 { @from.distance_to(@to) }
pub fn Segment.end(self) -> F64 { @start + @length() }
pub fn Segment.direction(self) -> Point { (@to - @from).unit() }

pub fn Segment.point_at(self, along: F64) -> Point {
  if along >= @start + @length() { @to } else { @from + @direction() * max(along - @start, 0.0) }
}

// How far along its line the segment comes closest to a point.
pub fn Segment.project(self, point: Point) -> F64 {
  @start + (point - @from).dot(@direction()).clamp(0.0, @length())
}

pub fn Segment.distance_to(self, point: Point) -> F64 {
  @point_at(@project(point)).distance_to(point)
}

pub fn Polyline.segments(self) -> List<Segment> {
  var segments = List<Segment>(), start = 0.0
  for index in 1..@corners.size {
    segment = Segment { from: @corners[index - 1], to: @corners[index], start }
    segments.push(segment)
    start += segment.length()
  }

  segments
}

// It's rounded up, so that the point this far along is the last corner. Even a dot has a length of
// 1, since water needs some pipe to be in.
pub fn Polyline.length(self) -> Int {
  @segments().sum(segment => segment.length()).ceil().to_int_clamped(low: 1)
}

pub fn Polyline.has(self, along: Int) -> Bool { 0 <= along <= @length() }

pub fn Polyline.segment_at(self, along: Int) -> Segment {
  segments = @segments()
  segments.last_where(segment => segment.start <= F64(along)) else segments[0]
}

pub fn Polyline.point_at(self, along: Int) -> Point { @segment_at(along).point_at(F64(along)) }

// The point at each position, from the start to the end.
pub fn Polyline.points(self) -> List<Point> {
  segments = @segments()
  List.filled_by(@length() + 1, along => {
    begun = segments.partition_point(segment => segment.start <= F64(along))
    segments[begun - 1].point_at(F64(along))
  })
}

// Where the line comes closest to a point, between `low` and `high` along it. It's none if that's
// further off than `reach`.
pub fn Polyline.nearest(self, point: Point, reach: F64, low: Int = 0, high: Int? = none) -> Int? {
  claim if result is some(along) { low <= along <= (high else @length()) }

  (try @passes(point, reach, low: low, high: high).min_by(pass => pass.distance)).along
}

// An unbroken stretch of a line that's within reach of a point, by where it comes closest.
pub data Pass { along: Int, distance: F64 }

// Each pass that the line makes between `low` and `high` along it, in order.
pub fn Polyline.passes(
  self,
  point: Point,
  reach: F64,
  low: Int = 0,
  high: Int? = none,
) -> List<Pass> {
  claim every pass in result { low <= pass.along <= (high else @length()) }

  last = high else @length()
  if last < low { return [] }

  var found = List<Pass>()
  segments = @segments()
  finish = segments.sum(segment => segment.length())
  for segment in segments {
    along = segment.project(point).clamp(F64(low), F64(last))
    if not segment.start <= along <= segment.start + segment.length() { continue }
    distance = segment.point_at(along).distance_to(point)
    if distance >= reach { continue }

    // A straight part can't leave and come back, so only a corner that's out of reach ends a pass.
    if found.last() is some(so_far) and segment.from.distance_to(point) < reach {
      if so_far.distance <= distance { continue }
      _ = found.pop()
    }

    // The last position is at the last corner, so it may be less than a unit from the one before.
    (before, after) = (along.floor(), along.ceil())
    whole = if along - before < min(after, finish) - along { before } else { after }
    found.push(Pass { along: whole.to_int_clamped(low, last), distance })
  }

  found
}
