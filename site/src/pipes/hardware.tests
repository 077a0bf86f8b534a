import ./drawing { Bore, Drawing }
import ./point { at, heading }
import ./scribbles { scribbled }
import ./edits
import ./sketch
import ./shapes { circle, drawing_of, stroke }
import ./lettering
import ./samples

test "corners get elbows, joins get tees, and only loose ends get caps" {
  drawing =
    drawing_of([stroke([(132, 612), (400, 612), (400, 300)]), stroke([(250, 602), (250, 500)])])
  expect fittings(Fountain(drawing)).map(found => (found.kind, found.middle.x, found.middle.y)) == [
    (:elbow, 400.0, 612.0),
    (:cap, 400.0, 300.0),
    (:cap, 250.0, 500.0),
    (:tee, 132.0, 612.0),
    (:tee, 250.0, 612.0),
    (:tee, 250.0, 602.0),
    (:spacer, 250.0, 602.0),
  ]
}

test "a corner has an elbow unless it's on an arch or crowded, and every end has a tee or a cap" (
  seed: u32,
) {
  fountain = Fountain(scribbled(seed))
  joined = Set.of(fountain.joins.flat_map(join => [join.end, :pipe(join.onto)]))
  found = fittings(fountain)
  var loose = List<Point>()
  for number, pipe in fountain.drawing.strokes {
    corners = pipe.line.segments()[1..].map(segment => segment.start.round().to_int_clamped())
    own = found.filter(fitting => fitting.spot.stroke == number)
    elbows = own.filter(fitting => fitting.kind == :elbow).map(fitting => fitting.spot.along)
    others = corners
      + own.filter(fitting => fitting.kind is :tee | :cap).map(fitting => fitting.spot.along)
    expect elbows.all(along => corners.has(along))
    for corner in corners {
      if fountain.bridges.any(
        hop => hop.over.stroke == number and (hop.over.along - corner).abs() <= 30
      ) {
        expect not elbows.has(corner)
      } else if others.count(along => (along - corner).abs() < 60) == 1 {
        expect elbows.count(along => along == corner) == 1
      }
    }

    for along in [0, pipe.line.length()] {
      end = Spot { stroke: number, along }
      if not joined.has(:pipe(end)) { loose.push(fountain.point_of(end)) }
    }
  }

  expect found.filter(fitting => fitting.kind == :cap).map(fitting => fitting.middle) == loose
  for place in joined {
    :pipe(spot) = place else continue
    expect found.any(fitting => fitting.kind == :tee and fitting.middle == fountain.point_of(spot))
  }
}

fn expect_every_elbow(drawing: Drawing) {
  expect fittings(Fountain(drawing)).count(fitting => fitting.kind == :elbow)
    == drawing.strokes.sum(pipe => pipe.line.corners.size - 2)
}

test "no letter is so small that it loses an elbow" {
  for letter in "ABCDEFGHIJKLMNOPQRSTUVWXYZ".chars {
    for count in 1..=12 {
      expect_every_elbow(lettering.write("{letter}".repeat(count)))
    }
  }
}

test "the snail's coil keeps every elbow" { expect_every_elbow(samples.Sample.snail.drawing()) }

test "a ring that has room for its elbows keeps them all" {
  expect_every_elbow(drawing_of([
    stroke([(300, 300), (350, 300), (350, 350), (300, 350), (300, 300)]),
  ]))
}

// A plain model of the paint on a sleeve, which has a round back, a body and a flange.
fn covers(sleeve: Sleeve, point: Point) -> Bool {
  way = (sleeve.to - sleeve.from).unit()
  (ahead, aside) = ((point - sleeve.from).dot(way), (point - sleeve.from).cross(way).abs())
  length = sleeve.from.distance_to(sleeve.to)
  point.distance_to(sleeve.from) < sleeve.radius + 3.2
    or (0.0 <= ahead <= length and aside < sleeve.radius + 3.2)
    or (sleeve.has_flange and (ahead - length).abs() < 2.7 and aside < sleeve.radius + 4.7)
}

fn lay(edit drawing: Drawing, trail: [Point], bore: Bore) {
  laid = sketch.straighten(trail, Fountain(drawing), 22.0) else panic("it makes a pipe")
  edits.apply(edit drawing, :lay(laid, bore))
}

type Degrees = Int where 0 <= it < 360

const ring_middle = at(600.0, 300.0)

// How many units of a ring's middle line have no brass on them.
fn bare_length(trail: [Point], radius: F64, bores: (Bore, Bore), feed: Degrees?) -> Int {
  var drawing = Drawing {}
  lay(edit drawing, trail, bores.0)
  if feed is some(degrees) {
    way = heading(F64(degrees).to_radians())
    lay(edit drawing, [ring_middle + way * 160.0, ring_middle + way * radius], bores.1)
  }

  sleeves = fittings(Fountain(drawing)).flat_map(fitting => copy fitting.sleeves)
  drawing.strokes[0].line.points().count(point => {
    point.distance_to(ring_middle) < radius + 2.0
      and not sleeves.any(sleeve => covers(sleeve, point))
  })
}

type Radius = Int where 13 <= it <= 60

test "a ring of any size shows its pipe, with or without a pipe that feeds it" (
  radius: Radius,
  bores: (Bore, Bore),
  start: Degrees,
  feed: Degrees?,
) {
  trail = circle(ring_middle, F64(radius), start: F64(start).to_radians())

  // One that's under 17 is straightened into a fold, which is hardly longer than a tee.
  expect bare_length(trail, F64(radius), bores, feed) >= if radius < 17 { 5 } else { 15 }
}

type Steps = Int where 0 <= it <= 12

test "an eye shows its pipe if it's begun with a tail, as a 6 is, or goes on past where it closes" (
  bores: (Bore, Bore),
  start: Degrees,
  feed: Degrees?,
  tail: Steps,
  overshoot: Steps,
) {
  angle = F64(start).to_radians()
  round = circle(ring_middle, 18.0, start: angle)
  lead = round[0] - heading(angle + 2.0) * (6.0 * F64(tail))
  expect bare_length([lead] + round + round[..overshoot], 18.0, bores, feed) >= 10
}

test "even a loop that's too small to have a hole shows its pipe" {
  cases: List<(F64, (Bore, Bore), Degrees?, F64)> = [
    (14.0, (:fat, :medium), none, 6.0), (13.0, (:medium, :thin), 68, 12.0),
  ]
  for (radius, bores, feed, tail) in cases {
    round = circle(ring_middle, radius)
    expect bare_length([round[0] - heading(2.0) * tail] + round, radius, bores, feed) >= 10
  }

  trail = circle(ring_middle, 13.0, start: F64(131).to_radians())
  expect bare_length(trail, 13.0, (:fat, :medium), 2) >= 10
}

test "an eye with one side that's longer than the rest shows its pipe" {
  angle = F64(145).to_radians()
  round = circle(ring_middle, 18.0, start: angle)
  lead = round[0] - heading(angle + 2.0) * 60.0
  expect bare_length([lead] + round + round[..12], 18.0, (:thin, :thin), none) >= 10
}

test "an eye with a corner that hops its own tail shows its pipe" {
  round = circle(ring_middle, 18.0)
  lead = round[0] - heading(2.0) * 48.0
  expect bare_length([lead] + round + round[..9], 18.0, (:fat, :thin), none) >= 10
}
