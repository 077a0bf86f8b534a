import ./scribbles { scribbled }
import ./shapes { drawing_of, stroke }

test "corners get elbows, joins get tees, and only loose ends get caps" {
  drawing =
    drawing_of([stroke([(132, 612), (400, 612), (400, 300)]), stroke([(250, 602), (250, 500)])])
  expect fittings(Fountain(drawing)).map(found => (found.kind, found.middle.x, found.middle.y)) == [
    (:elbow, 400.0, 612.0),
    (:cap, 400.0, 300.0),
    (:cap, 250.0, 500.0),
    (:tee, 132.0, 612.0),
    (:tee, 250.0, 612.0),
    (:tee, 250.0, 602.0),
    (:spacer, 250.0, 602.0),
  ]
}

test "every corner that isn't on an arch has an elbow, and every end has either a tee or a cap" (
  seed: u32,
) {
  fountain = Fountain(scribbled(seed))
  joined = Set.of(fountain.joins.flat_map(join => [join.end, :pipe(join.onto)]))
  var corners = 0, loose = List<Point>()
  for number, pipe in fountain.drawing.strokes {
    corners += pipe.line.segments()[1..].count(segment => {
      fountain.bridges.all(hop => {
        hop.over.stroke != number or (F64(hop.over.along) - segment.start.round()).abs() > 30.0
      })
    })

    for along in [0, pipe.line.length()] {
      end = Spot { stroke: number, along }
      if not joined.has(:pipe(end)) { loose.push(fountain.point_of(end)) }
    }
  }

  found = fittings(fountain)
  expect found.count(fitting => fitting.kind == :elbow) == corners
  expect found.filter(fitting => fitting.kind == :cap).map(fitting => fitting.middle) == loose
  for place in joined {
    :pipe(spot) = place else continue
    expect found.any(fitting => fitting.kind == :tee and fitting.middle == fountain.point_of(spot))
  }
}
