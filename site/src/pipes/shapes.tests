// Short ways for tests to write drawings.
import math { tau }
import ./drawing { Bore, Drawing, Hole, Place, Prick, Spot, Stroke, Valve }
import ./edits { Edit }
import ./point { Point, at, heading }
import ./polyline { Polyline }

pub fn points(corners: [(Int, Int)]) -> List<Point> { corners.map(((x, y)) => at(F64(x), F64(y))) }
pub fn line(corners: [(Int, Int)]) -> Polyline { Polyline { corners: points(corners) } }
pub fn stroke(corners: [(Int, Int)]) -> Stroke { Stroke { line: line(corners) } }

// The jets point straight up.
pub fn pricked(take bare: Stroke, positions: [Int], hole: Hole = :pinprick) -> Stroke {
  Stroke { ..bare, pricks: positions.map(along => Prick { along, aim: -90, hole }) }
}

pub fn circle(middle: Point, radius: F64, start: F64 = 0.0) -> List<Point> {
  List.filled_by(49, step => middle + heading(start + tau * F64(step) / 48.0) * radius)
}

pub fn drawing_of(strokes: [Stroke]) -> Drawing { Drawing { strokes } }
pub fn on(stroke: Size, along: Int) -> Place { :pipe(Spot { stroke, along }) }

pub fn after(take drawing: Drawing, changes: [Edit]) -> Drawing {
  for change in changes { edits.apply(edit drawing, change) }
  drawing
}

// Generated corners are on a coarse grid that includes the outlet, so that they often meet.
type Cell = Int where 0 <= it < 6
pub data Peg { column: Cell, row: Cell }
pub data Doodle { first: Peg, second: Peg, more: List<Peg> }

pub fn Doodle.corners(self) -> List<(Int, Int)> {
  var pegs: List<Peg> = [@first, @second]
  pegs.extend(@more[..min(@more.size, 4)])
  pegs.map(peg => (132 + 70 * peg.column, 612 - 55 * peg.row))
}

pub fn doodled(doodles: [Doodle]) -> Drawing {
  drawing_of(doodles[..min(doodles.size, 8)].map(doodle => stroke(doodle.corners())))
}

// It has all that a wall can hold: 90 strokes, 600 corners, 24,000 units, 60 jets and 180 valves.
pub fn fullest() -> Drawing {
  drawing_of(List.filled_by(90, number => {
    (left, top) = (200 + 100 * (number % 9), 20 + 62 * (number / 9))
    (corners, width) = if number < 60 { (7, 50) } else { (6, 40) }
    Stroke {
      line: line(List.filled_by(corners, corner => (left + width * (corner % 2), top))),
      bore: Bore.all[number % 3],
      pricks: if number < 60 {
        [Prick { along: 100 + number, aim: -120 - number, hole: Hole.all[number % 3] }]
      } else {
        []
      },
      valves: [Valve { along: number, is_open: false }, Valve { along: 199 - number }],
    }
  }))
}
