// Short ways for tests to write drawings.
import math { tau }
import ./drawing { Drawing, Place, Spot, Stroke }
import ./point { Point, at, heading }
import ./polyline { Polyline }

pub fn points(corners: [(Int, Int)]) -> List<Point> { corners.map(((x, y)) => at(F64(x), F64(y))) }
pub fn line(corners: [(Int, Int)]) -> Polyline { Polyline { corners: points(corners) } }
pub fn stroke(corners: [(Int, Int)]) -> Stroke { Stroke { line: line(corners) } }

pub fn circle(middle: Point, radius: F64, start: F64 = 0.0) -> List<Point> {
  List.filled_by(49, step => middle + heading(start + tau * F64(step) / 48.0) * radius)
}

pub fn drawing_of(strokes: [Stroke]) -> Drawing { Drawing { strokes } }
pub fn on(stroke: Size, along: Int) -> Place { :pipe(Spot { stroke, along }) }

// Generated corners are on a coarse grid that includes the outlet, so that they often meet.
type Cell = Int where 0 <= it < 6
pub data Peg { column: Cell, row: Cell }
pub data Doodle { first: Peg, second: Peg, more: List<Peg> }

pub fn Doodle.corners(self) -> List<(Int, Int)> {
  var pegs: List<Peg> = [@first, @second]
  pegs.extend(@more[..min(@more.size, 4)])
  pegs.map(peg => (132 + 70 * peg.column, 612 - 55 * peg.row))
}

pub fn doodled(doodles: [Doodle]) -> Drawing {
  drawing_of(doodles[..min(doodles.size, 8)].map(doodle => stroke(doodle.corners())))
}
