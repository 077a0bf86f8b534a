import ./point { at }
import ./shapes { Doodle, line }

test "positions are measured round the corners" {
  bent = line([(100, 100), (400, 100), (400, 300)])
  expect bent.length() == 500
  expect bent.point_at(0) == at(100.0, 100.0) and bent.point_at(350) == at(400.0, 150.0)
  expect bent.point_at(500) == at(400.0, 300.0)
}

test "the nearest position has to be in reach, and in range" {
  bent = line([(100, 100), (400, 100), (400, 300)])
  expect bent.nearest(at(390.0, 200.0), 15.0) == 400
  expect bent.nearest(at(380.0, 200.0), 15.0) is none
  expect bent.nearest(at(390.0, 200.0), 15.0, high: 395) == 395
  expect bent.nearest(at(390.0, 200.0), 15.0, low: 450) is none
}

test "nearest agrees with trying every position" (doodle: Doodle, x: u8, y: u8) {
  bent = line(doodle.corners())
  point = at(120.0 + 1.5 * F64(x), 620.0 - F64(y))
  distances = List.filled_by(bent.length() + 1, along => bent.point_at(along).distance_to(point))
  least = distances.min() else panic("a line has a start")
  match bent.nearest(point, 40.0) {
    some(along) => { expect distances[along] < min(least, 40.0) + 1.0 }
    none => { expect least > 39.999 }
  }
}

test "no position on a straight line is nearer than the one that's found" (x: u8, y: u8) {
  straight = line([(100, 400), (101 + Int(x), 400 - Int(y))])
  (start, end) = (straight.corners[0], straight.corners[1])
  for tenths in -20..=20 {
    point = end + (end - start).unit() * (F64(tenths) / 10.0)
    found = straight.nearest(point, 15.0) else panic("it's within reach")
    for along in 0..=straight.length() {
      expect straight.point_at(found).distance_to(point)
        < straight.point_at(along).distance_to(point) + 1e-9
    }
  }
}
