// Plumbs a name: a pipe from the hydrant, and on it a riser, a valve and a jet for each letter.
import unicode
import ./drawing { Bore, Drawing, Prick, Stroke, Valve }
import ./point { Point, at }
import ./polyline { Polyline }
import ./wall

pub const most_letters = 12

pub type Problem = empty | too_long | unknown(Char)

// Each pair of digits is a corner, on a grid that's 4 wide and 6 high. A bar starts a new stroke.
table glyph(letter: Char) -> Str? {
  'A'  => "00 05 16 36 45 40|03 43"
  'B'  => "00 06 36 45 44 33 03|33 42 41 30 00"
  'C'  => "45 36 16 05 01 10 30 41"
  'D'  => "00 06 26 45 41 20 00"
  'E'  => "46 06 00 40|03 33"
  'F'  => "46 06 00|03 33"
  'G'  => "45 36 16 05 01 10 30 41 43 23"
  'H'  => "00 06|40 46|03 43"
  'I'  => "06 46|26 20|00 40"
  'J'  => "16 46 41 30 10 01 02"
  'K'  => "00 06|46 03|40 03"
  'L'  => "06 00 40"
  'M'  => "00 06 23 46 40"
  'N'  => "00 06 40 46"
  'O'  => "10 01 05 16 36 45 41 30 10"
  'P'  => "00 06 36 45 44 33 03"
  'Q'  => "10 01 05 16 36 45 42 20 10|22 31|31 40"
  'R'  => "00 06 36 45 44 33 03|23 40"
  'S'  => "45 36 16 05 04 13 33 42 41 30 10 01"
  'T'  => "06 46|26 20"
  'U'  => "06 01 10 30 41 46"
  'V'  => "06 20 46"
  'W'  => "06 10 24 30 46"
  'X'  => "00 46|06 23|40 23"
  'Y'  => "06 23 46|23 20"
  'Z'  => "06 46 00 40"
  else => none
}

const left = 200.0
const room = 950.0
const baseline = 524.0

// A letter and the gap after it, in columns of the grid.
const pitch = 5.8

// Accents are left off, and a space, a hyphen or an apostrophe leaves a gap.
pub fn write(name: Str) -> Drawing {
  var letters = List<Char>()
  for letter in unicode.nfd(unicode.trim(name)).upper_ascii().chars {
    if is_accent(letter) { continue }
    if glyph(letter) is none and not is_gap(letter) { fail Problem.unknown(letter) }
    letters.push(letter)
  }

  if letters.all(is_gap) { fail Problem.empty }
  if letters.size > most_letters { fail Problem.too_long }

  columns = pitch * F64(letters.size - 1) + 4.0
  cell = at(min(room / columns, 34.0), if letters.size > 8 { 28.0 } else { 34.0 })
  start = left + (room - columns * cell.x) / 2.0
  bore = if letters.size > 7 { Bore.medium } else { Bore.fat }

  var strokes = List<Stroke>(), last_riser = left
  for index, letter in letters {
    origin = at(start + pitch * cell.x * F64(index), baseline)
    var shape = trace_glyph(glyph(letter) else continue, origin, cell, bore)
    middle = origin.x + 2.0 * cell.x

    // The jets lean toward the middle of the wall, so that their arcs cross.
    lean = if letters.size == 1 { 0.5 } else { 1.0 - 2.0 * F64(index) / F64(letters.size - 1) }
    prick_near(edit shape, at(middle, baseline - 9.0 * cell.y), -90.0 + 24.0 * lean)
    foot = nearest_point(shape, at(middle - 0.5, baseline + 3.0 * cell.y))
    strokes.append(shape)
    strokes.push(riser(foot))
    last_riser = foot.x
  }

  strokes.insert(0, Stroke {
    line: Polyline { corners: [wall.outlet, at(last_riser, wall.outlet.y)] },
  })

  Drawing { strokes }
}

fn is_accent(letter: Char) -> Bool { letter is '\u{300}'..='\u{36f}' }
fn is_gap(letter: Char) -> Bool { letter is ' ' | '-' | '\'' | '’' }

fn trace_glyph(code: Str, origin: Point, cell: Point, bore: Bore) -> List<Stroke> {
  code.split('|').list().map(part => {
    corners = part.words().list().map(pair => {
      (origin + at(F64(pair[0] - '0') * cell.x, -F64(pair[1] - '0') * cell.y)).rounded()
    })

    Stroke { line: Polyline { corners }, bore }
  })
}

fn riser(foot: Point) -> Stroke {
  Stroke {
    line: Polyline { corners: [at(foot.x, wall.outlet.y), foot] },
    bore: :thin,
    valves: [Valve { along: 42 }],
  }
}

// The number of the stroke that comes nearest to a point, and how far along it does.
fn nearest_spot(shape: [Stroke], point: Point) -> (Size, Int) {
  spots = List.filled_by(shape.size, number => {
    (number, shape[number].line.nearest(point, F64.infinity()) else panic("all is within reach"))
  })

  spots.min_by(((number, along)) => shape[number].line.point_at(along).distance_to(point))
    else panic("a glyph has a stroke")
}

fn nearest_point(shape: [Stroke], point: Point) -> Point {
  (number, along) = nearest_spot(shape, point)
  shape[number].line.point_at(along).rounded()
}

fn prick_near(edit shape: List<Stroke>, point: Point, aim: F64) {
  (number, along) = nearest_spot(shape, point)
  shape[number].pricks.push(Prick {
    along,
    aim: aim.round().to_int_clamped(-180, 180),
    hole: :pinprick,
  })
}
