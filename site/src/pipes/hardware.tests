import ./drawing { Bore, Drawing }
import ./point { at, heading }
import ./scribbles { scribbled }
import ./edits
import ./sketch
import ./shapes { circle, drawing_of, stroke }

test "corners get elbows, joins get tees, and only loose ends get caps" {
  drawing =
    drawing_of([stroke([(132, 612), (400, 612), (400, 300)]), stroke([(250, 602), (250, 500)])])
  expect fittings(Fountain(drawing)).map(found => (found.kind, found.middle.x, found.middle.y)) == [
    (:elbow, 400.0, 612.0),
    (:cap, 400.0, 300.0),
    (:cap, 250.0, 500.0),
    (:tee, 132.0, 612.0),
    (:tee, 250.0, 612.0),
    (:tee, 250.0, 602.0),
    (:spacer, 250.0, 602.0),
  ]
}

test "every corner that isn't on an arch has an elbow, and every end has either a tee or a cap" (
  seed: u32,
) {
  fountain = Fountain(scribbled(seed))
  joined = Set.of(fountain.joins.flat_map(join => [join.end, :pipe(join.onto)]))
  var corners = 0, loose = List<Point>()
  for number, pipe in fountain.drawing.strokes {
    corners += pipe.line.segments()[1..].count(segment => {
      fountain.bridges.all(hop => {
        hop.over.stroke != number or (F64(hop.over.along) - segment.start.round()).abs() > 30.0
      })
    })

    for along in [0, pipe.line.length()] {
      end = Spot { stroke: number, along }
      if not joined.has(:pipe(end)) { loose.push(fountain.point_of(end)) }
    }
  }

  found = fittings(fountain)
  expect found.count(fitting => fitting.kind == :elbow) == corners
  expect found.filter(fitting => fitting.kind == :cap).map(fitting => fitting.middle) == loose
  for place in joined {
    :pipe(spot) = place else continue
    expect found.any(fitting => fitting.kind == :tee and fitting.middle == fountain.point_of(spot))
  }
}

// A plain model of the paint on a sleeve, which has a round back, a body and a flange.
fn covers(sleeve: Sleeve, point: Point) -> Bool {
  way = (sleeve.to - sleeve.from).unit()
  (ahead, aside) = ((point - sleeve.from).dot(way), (point - sleeve.from).cross(way).abs())
  length = sleeve.from.distance_to(sleeve.to)
  point.distance_to(sleeve.from) < sleeve.radius + 3.2
    or (0.0 <= ahead <= length and aside < sleeve.radius + 3.2)
    or ((ahead - length).abs() < 2.7 and aside < sleeve.radius + 4.7)
}

fn lay(edit drawing: Drawing, trail: [Point], bore: Bore) {
  laid = sketch.straighten(trail, Fountain(drawing), 22.0) else panic("it makes a pipe")
  edits.apply(edit drawing, :lay(laid, bore))
}

type Radius = Int where 13 <= it <= 60
type Degrees = Int where 0 <= it < 360

test "a ring of any size shows its pipe, with or without a pipe that feeds it" (
  radius: Radius,
  bores: (Bore, Bore),
  start: Degrees,
  feed: Degrees?,
) {
  var drawing = Drawing {}
  middle = at(600.0, 300.0)
  lay(edit drawing, circle(middle, F64(radius), start: F64(start).to_radians()), bores.0)
  if feed is some(degrees) {
    way = heading(F64(degrees).to_radians())
    lay(edit drawing, [middle + way * 160.0, middle + way * F64(radius)], bores.1)
  }

  fountain = Fountain(drawing)
  sleeves = fittings(fountain).flat_map(fitting => copy fitting.sleeves)
  shown = drawing.strokes[0].line.points()
    .count(point => not sleeves.any(sleeve => covers(sleeve, point)))
  expect shown >= 10
}
