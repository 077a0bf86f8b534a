import ./drawing { Stroke }
import ./scribbles { scribbled }
import ./shapes { Doodle, doodled, drawing_of, stroke }

const bar = stroke([(300, 200), (500, 200)])

fn bridges_of(drawing: Drawing) -> List<Bridge> { find(drawing, joins.find(drawing)) }

// Each bridge as the stroke and the position that go over, and then those that go under.
fn hops(strokes: [Stroke]) -> List<(Int, Int, Int, Int)> {
  bridges_of(drawing_of(strokes))
    .map(hop => (hop.over.stroke, hop.over.along, hop.under.stroke, hop.under.along))
}

test "the later stroke hops over the earlier one" {
  expect hops([bar, stroke([(350, 400), (350, 100)])]) == [(1, 200, 0, 50)]
}

test "an end on a pipe, or just through it, gets no bridge" {
  expect hops([bar, stroke([(350, 400), (350, 200)])]).is_empty()
  expect hops([bar, stroke([(350, 400), (350, 186)])]).is_empty()
  expect hops([stroke([(350, 400), (350, 186)]), bar]).is_empty()
  expect hops([bar, stroke([(350, 400), (350, 185)])]).size == 1
}

test "a stroke that runs into a pipe at a shallow angle joins it, and gets no bridge" {
  // Both of its ends were put on the pipe, and rounding left one on each side of the middle line.
  expect hops([stroke([(556, 444), (975, 208)]), stroke([(674, 378), (596, 421)])]).is_empty()
  expect hops([stroke([(250, 240), (450, 190)]), bar]).is_empty()
}

test "a stroke can cross a pipe in one place and join it in another" {
  expect hops([bar, stroke([(350, 400), (350, 100), (450, 100), (450, 200)])]) == [(1, 200, 0, 50)]
}

test "a stroke that crosses a pipe, and bends back to end on it, gets a bridge" {
  expect hops([bar, stroke([(350, 400), (350, 170), (400, 200)])]) == [(1, 200, 0, 50)]
}

test "a stroke that weaves across a pipe gets a bridge each time" {
  weave = stroke([(350, 400), (350, 100), (400, 100), (400, 300), (450, 300), (450, 100)])
  expect hops([bar, weave]) == [(1, 200, 0, 50), (1, 450, 0, 100), (1, 700, 0, 150)]
  expect hops([weave, bar]) == [(1, 50, 0, 200), (1, 100, 0, 450), (1, 150, 0, 700)]
}

test "a stroke hops over itself, but not at its own corners" {
  expect hops([stroke([(300, 200), (500, 200), (500, 100), (400, 100), (400, 300)])])
    == [(0, 500, 0, 100)]
}

test "a crossing at a corner gets one bridge" {
  expect hops([bar, stroke([(350, 400), (350, 200), (450, 100)])]) == [(1, 200, 0, 50)]
}

test "a crossing at a corner gets one bridge, even if there's another just before it" {
  hairpin = stroke([(300, 200), (500, 200), (500, 300), (300, 300)])
  expect hops([hairpin, stroke([(350, 400), (350, 200), (450, 100)])])
    == [(1, 200, 0, 50), (1, 100, 0, 450)]
}

test "a corner that only touches a pipe gets a bridge, since it doesn't join" {
  expect hops([bar, stroke([(350, 400), (350, 200), (450, 400)])]) == [(1, 200, 0, 50)]
}

test "a crossing is a junction if one end joins both pipes within 22 of it" {
  slant = stroke([(100, 260), (700, 140)])
  for (x, bridges) in [(400, 0), (422, 0), (423, 1)] {
    expect hops([bar, slant, stroke([(x, 400), (x, 200)])]).size == bridges
  }
}

test "the hydrant's outlet makes a crossing a junction, but two separate ends don't" {
  expect hops([stroke([(132, 560), (132, 650)]), stroke([(90, 612), (200, 612)])]).is_empty()
  tees = [stroke([(420, 400), (420, 200)]), stroke([(300, 180), (400, 180)])]
  expect hops([bar, stroke([(400, 100), (400, 300)])] + tees) == [(1, 100, 0, 100)]
}

test "a repeated corner isn't a crossing" {
  expect hops([stroke([(300, 200), (500, 200), (500, 200), (500, 400)])]).is_empty()
}

test "a bridge is on both of its pipes" (doodles: [Doodle]) {
  drawing = doodled(doodles)
  for bridge in bridges_of(drawing) {
    top = drawing.point_of(:pipe(bridge.over))
    expect top.distance_to(drawing.point_of(:pipe(bridge.under))) <= 1.0
  }
}

// A plain model, in whole numbers. Two straight parts meet if neither is wholly on one side of the
// other.
data Leg { stroke: Size, from: (Int, Int), to: (Int, Int), start: F64, length: F64 }

fn legs_of(drawing: Drawing) -> List<Leg> {
  var legs = List<Leg>()
  for number, pipe in drawing.strokes {
    corners =
      pipe.line.corners.map(corner => (corner.x.to_int_clamped(), corner.y.to_int_clamped()))
    var start = 0.0
    for index in 1..corners.size {
      (from, to) = (corners[index - 1], corners[index])
      length = F64((to.0 - from.0).pow(2) + (to.1 - from.1).pow(2)).sqrt()
      if length > 0.0 { legs.push(Leg { stroke: number, from, to, start, length }) }
      start += length
    }
  }

  legs
}

fn Leg.side_of(self, point: (Int, Int)) -> Int {
  (@to.0 - @from.0) * (point.1 - @from.1) - (@to.1 - @from.1) * (point.0 - @from.0)
}

// Where a leg reaches the endless line through another. Halfway between two positions, either will
// do.
fn Leg.reaches(self, other: Leg) -> List<Spot> {
  (first, last) = (other.side_of(@from), other.side_of(@to))
  if first == last or first * last > 0 { return [] }
  along = @start + @length * F64(first) / F64(first - last)
  [-1e-9, 1e-9].map(nudge => Spot {
    stroke: @stroke,
    along: (along + nudge).round().to_int_clamped(),
  })
}

// For each meeting, the ways to write it as the later spot and then the earlier one.
fn meetings(drawing: Drawing) -> List<List<(Spot, Spot)>> {
  legs = legs_of(drawing)
  var found = List<List<(Spot, Spot)>>()
  for index, later in legs {
    for earlier in legs[..index] {
      ways =
        later.reaches(earlier).flat_map(over => earlier.reaches(later).map(under => (over, under)))
      if ways.any(((over, under)) => over != under) { found.push(ways) }
    }
  }

  found
}

fn is_by_join(legs: [Leg], all_joins: [Join], end: Spot, onto: Spot) -> Bool {
  all_joins.any(
    join => join.end is :pipe(spot) and is_by(legs, spot, end) and is_by(legs, join.onto, onto)
  )
}

fn is_junction(all_joins: [Join], over: Spot, under: Spot) -> Bool {
  all_joins.any(one => all_joins.any(other => {
    one.end == other.end and is_within_22(one.onto, over) and is_within_22(other.onto, under)
  }))
}

fn is_within_22(a: Spot, b: Spot) -> Bool {
  a.stroke == b.stroke and (a.along - b.along).abs() <= 22
}

fn is_by(legs: [Leg], a: Spot, b: Spot) -> Bool {
  is_within_22(a, b) or legs.any(leg => leg.has(a) and leg.has(b))
}

fn Leg.has(self, spot: Spot) -> Bool {
  spot.stroke == @stroke and @start.floor() <= F64(spot.along) <= (@start + @length).ceil()
}

fn expect_bridges_at_meetings(drawing: Drawing) {
  (all_joins, bridges, expected) = (joins.find(drawing), bridges_of(drawing), meetings(drawing))
  legs = legs_of(drawing)
  for ways in expected {
    expect ways.any(((over, under)) => {
      is_joined = is_by_join(legs, all_joins, over, under)
        or is_by_join(legs, all_joins, under, over)
        or is_junction(all_joins, over, under)
      count = bridges.count(bridge => bridge.over == over and bridge.under == under)
      count == if is_joined { 0 } else { 1 }
    })
  }

  expect bridges.all(bridge => expected.any(ways => ways.has((bridge.over, bridge.under))))
}

test "pipes that meet get one bridge unless they join there, and nothing else gets one" (
  seed: u32,
) {
  expect_bridges_at_meetings(scribbled(seed))
}

test "a crossing that's halfway between two positions gets one bridge" {
  expect_bridges_at_meetings(drawing_of([
    stroke([(162, 441), (288, 561)]),
    stroke([(132, 452), (332, 532)]),
  ]))
}

test "a straight stroke that reaches a straight pipe either joins it or hops it, at any angle" (
  run: u8,
  past: u8,
) {
  // It meets the pipe at x = 600, from as little as 4° off level, and stops this far through.
  (slope, depth) = (1 + Int(run) / 20, Int(past) / 8)
  pipe = stroke([(100, 300), (1100, 300)])
  meeting_it = stroke([(600 - 35 * slope, 335), (600 + depth * slope, 300 - depth)])
  for strokes in [[pipe, meeting_it], [meeting_it, pipe]] {
    counts = (joins.find(drawing_of(strokes)).size, hops(strokes).size)
    expect counts == if depth < 15 { (1, 0) } else { (0, 1) }
  }
}
