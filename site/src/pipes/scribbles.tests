// Busy drawings from a seed, for the tests that compare the code with a plain model.
import random { Rng }
import ./drawing { Bore, Drawing, Hole, Prick, Stroke, Valve }
import ./shapes { line }

// The first stroke starts at the outlet. Most corners are on a coarse grid, so that strokes often
// meet, overlap and end on themselves.
pub fn scribbled(seed: u32) -> Drawing {
  var dice = random.new(seed), strokes = List<Stroke>()
  for number in 0..1 + dice.below(6) {
    var corners = List.filled_by(2 + dice.below(5), _ => corner(edit dice))
    if number == 0 { corners[0] = (132, 612) }
    strokes.push(fitted(edit dice, corners))
  }

  Drawing { strokes, is_hydrant_on: dice.chance(0.9) }
}

fn corner(edit dice: Rng) -> (Int, Int) {
  (x, y) = (132 + 50 * dice.below(5), 612 - 40 * dice.below(5))
  if dice.chance(0.7) { (x, y) } else { (x + dice.below(41) - 20, y + dice.below(41) - 20) }
}

fn fitted(edit dice: Rng, corners: [(Int, Int)]) -> Stroke {
  var stroke = Stroke { line: line(corners), bore: Bore.all[dice.below(3)] }
  length = stroke.line.length()
  for _ in 0..dice.below(4) {
    along = position(edit dice, length)
    if stroke.pricks.any(prick => prick.along == along) { continue }
    stroke.pricks.push(Prick { along, aim: -90, hole: Hole.all[dice.below(3)] })
  }

  for _ in 0..dice.below(4) {
    along = position(edit dice, length - 1)
    stroke.valves.push(Valve { along, is_open: dice.chance(0.6) })
  }

  stroke
}

// Round positions make a prick, a valve and a join land on the same spot.
fn position(edit dice: Rng, last: Int) -> Int {
  match dice.below(8) {
    0 => 0
    1 => last
    2..=4 => dice.below(last + 1) / 50 * 50
    else => dice.below(last + 1)
  }
}
