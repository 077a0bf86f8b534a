import ./drawing { Stroke }
import ./point { at }
import ./shapes { Doodle, doodled, drawing_of, stroke }

const bar = stroke([(300, 200), (500, 200)])

fn bridges_of(drawing: Drawing) -> List<Bridge> { find(drawing, joins.find(drawing)) }

// Each bridge as the stroke and the position that go over, and then those that go under.
fn hops(strokes: [Stroke]) -> List<(Int, Int, Int, Int)> {
  bridges_of(drawing_of(strokes))
    .map(hop => (hop.over.stroke, hop.over.along, hop.under.stroke, hop.under.along))
}

test "the later stroke hops over the earlier one" {
  expect hops([bar, stroke([(350, 400), (350, 100)])]) == [(1, 200, 0, 50)]
}

test "an end on a pipe, or just through it, gets no bridge" {
  expect hops([bar, stroke([(350, 400), (350, 200)])]).is_empty()
  expect hops([bar, stroke([(350, 400), (350, 186)])]).is_empty()
  expect hops([stroke([(350, 400), (350, 186)]), bar]).is_empty()
  expect hops([bar, stroke([(350, 400), (350, 185)])]).size == 1
}

test "a stroke can cross a pipe in one place and join it in another" {
  expect hops([bar, stroke([(350, 400), (350, 100), (450, 100), (450, 200)])]) == [(1, 200, 0, 50)]
}

test "a stroke hops over itself, but not at its own corners" {
  expect hops([stroke([(300, 200), (500, 200), (500, 100), (400, 100), (400, 300)])])
    == [(0, 500, 0, 100)]
}

test "a crossing at a corner gets one bridge" {
  expect hops([bar, stroke([(350, 400), (350, 200), (450, 100)])]) == [(1, 200, 0, 50)]
}

test "a hop moves only its own part of the upper pipe" {
  bridges = bridges_of(drawing_of([stroke([(350, 400), (350, 100)]), bar]))
  expect lift(bridges, Spot { stroke: 1, along: 50 }) == at(0.0, -17.0)
  expect lift(bridges, Spot { stroke: 1, along: 80 }).length() == 0.0
  expect lift(bridges, Spot { stroke: 0, along: 50 }).length() == 0.0
}

test "a bridge is on both of its pipes" (doodles: [Doodle]) {
  drawing = doodled(doodles)
  for bridge in bridges_of(drawing) {
    top = drawing.point_of(:pipe(bridge.over))
    expect top.distance_to(drawing.point_of(:pipe(bridge.under))) <= 1.0
  }
}
