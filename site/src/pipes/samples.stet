// Pictures to start from.
import ./drawing { Aim, Bore, Drawing, Hole, Prick, Stroke, Valve }
import ./point { Point, at, heading }
import ./polyline { Polyline }

pub table Sample | label: Str {
  whale          | "Whale"
  snail          | "Snail"
  thirsty        | "Thirsty garden"
}

pub fn Sample.drawing(self) -> Drawing {
  Drawing {
    strokes: match self {
      :whale => whale()
      :snail => snail()
      :thirsty => thirsty()
    },
  }
}

fn whale() -> List<Stroke> {
  back = [(320, 440), (335, 360), (400, 300), (510, 280), (630, 305), (740, 370), (840, 400)]
  tail = [(910, 370), (935, 305), (870, 230), (965, 255), (1060, 215), (1010, 310), (975, 420)]
  belly = [(890, 500), (750, 535), (470, 535), (370, 508), (320, 440)]
  spray = [
    jet(460, 289, -116),
    jet(490, 284, -99, hole: :spout),
    jet(525, 283, -81, hole: :spout),
    jet(555, 289, -64),
    jet(870, 230, -110),
    jet(1060, 215, -84),
  ]

  [
    pipe(:medium, [(132, 612), (1120, 612)], parts: [valve(210, 612), jet(1120, 612, -91)]),
    pipe(:fat, back[..] + tail + belly, parts: spray),
    pipe(:medium, [(490, 612), (490, 535)]),
    pipe(:thin, [(320, 440), (420, 462), (510, 450), (555, 415)]),
    pipe(:thin, [(368, 330), (435, 375)], parts: [valve(435, 375)]),
    pipe(:medium, [(620, 535), (670, 655), (720, 655), (790, 525)]),
  ]
}

// The shell is one long thin pipe, so its jets get weaker as they go round.
fn snail() -> List<Stroke> {
  coil = List.filled_by(27, step => {
    corner =
      at(720.0, 395.0) + heading(F64(90 - 30 * step).to_radians()) * (217.0 - 7.2 * F64(step))
    (corner.x.round().to_int_clamped(), corner.y.round().to_int_clamped())
  })

  crest = List.filled_by(5, index => jet(coil[4 + index].0, coil[4 + index].1, -66 - 12 * index))
  head = [
    (370, 612), (300, 520), (275, 420), (310, 360), (380, 360), (420, 420), (440, 530), (520, 612),
  ]
  [
    pipe(:fat, [(132, 612), (1080, 612)], parts: [valve(210, 612), jet(1080, 612, -86)]),
    pipe(:medium, head),
    pipe(:thin, [(310, 360), (270, 265)], parts: [jet(270, 265, -95)]),
    pipe(:thin, [(380, 360), (410, 265)], parts: [jet(410, 265, -85)]),
    pipe(:thin, [(283, 452), (325, 472), (360, 448)]),
    pipe(:thin, coil, parts: crest),
  ]
}

// A thin pipe starves its row of jets, until the valve on the fat loop is opened.
fn thirsty() -> List<Stroke> {
  row = List.filled_by(8, index => jet(265 + 112 * index, 500, -85, hole: :spout))
  [
    pipe(:thin, [(132, 612), (200, 500), (1130, 500)], parts: row),
    pipe(:fat, [(132, 612), (1130, 612), (1130, 500)], parts: [valve(660, 612, is_open: false)]),
  ]
}

// A part is placed by its point on the wall, which is easier to picture than a distance along a
// pipe.
type Part = jet(Point, Aim, Hole) | valve(Point, is_open: Bool)

fn jet(x: Int, y: Int, aim: Aim, hole: Hole = :pinprick) -> Part {
  :jet(at(F64(x), F64(y)), aim, hole)
}

fn valve(x: Int, y: Int, is_open: Bool = true) -> Part { :valve(at(F64(x), F64(y)), is_open) }

fn pipe(bore: Bore, corners: [(Int, Int)], parts: [Part] = []) -> Stroke {
  line = Polyline { corners: corners.map(((x, y)) => at(F64(x), F64(y))) }
  var stroke = Stroke { line, bore }
  for part in parts {
    match part {
      :jet(point, aim, hole) =>
        stroke.pricks.push(Prick { along: position(line, point), aim, hole })
      :valve(point, is_open) => stroke.valves.push(Valve { along: position(line, point), is_open })
    }
  }

  stroke
}

fn position(line: Polyline, point: Point) -> Int {
  line.nearest(point, 10.0, high: line.length() - 1) else panic("a sample's part is off its pipe")
}
