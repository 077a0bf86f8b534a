import ./shapes { drawing_of, stroke }

test "corners get elbows, joins get tees, and only loose ends get caps" {
  drawing =
    drawing_of([stroke([(132, 612), (400, 612), (400, 300)]), stroke([(250, 602), (250, 500)])])
  expect fittings(Fountain(drawing)).map(found => (found.kind, found.middle.x, found.middle.y)) == [
    (:elbow, 400.0, 612.0),
    (:cap, 400.0, 300.0),
    (:cap, 250.0, 500.0),
    (:tee, 132.0, 612.0),
    (:tee, 250.0, 612.0),
    (:tee, 250.0, 602.0),
    (:spacer, 250.0, 602.0),
  ]
}
