import random
import ./drawing { Valve }
import ./scribbles { scribbled }
import ./shapes { after, drawing_of, line, stroke }

const bar = drawing_of([stroke([(300, 200), (600, 200)])])
const middle = Spot { stroke: 0, along: 150 }

test "a hole widens twice, and is then plugged" {
  var drawing = after(bar, [:prick(middle, -90), :prick(Spot { stroke: 0, along: 20 }, 0)])
  expected: List<List<Hole>> = [[:spout, :pinprick], [:gusher, :pinprick], [:pinprick]]
  for holes in expected {
    apply(edit drawing, :widen(middle))
    expect drawing.strokes[0].pricks.map(prick => prick.hole) == holes
  }
}

test "an open and a shut valve that were saved in one place open together" {
  var drawing = bar
  drawing.strokes[0].valves = [Valve { along: 150 }, Valve { along: 150, is_open: false }]
  expect after(drawing, [:turn_valve(middle)]).strokes[0].valves
    == List.filled(2, Valve { along: 150 })
}

test "an edit to a jet changes that jet alone" (seed: u32) {
  drawing = scribbled(seed)
  for number, pipe in drawing.strokes {
    for index, prick in pipe.pricks {
      spot = Spot { stroke: number, along: prick.along }
      var expected = copy drawing
      expected.strokes[number].pricks[index].aim = 7
      expect after(drawing, [:aim(spot, 7)]) == expected
      _ = expected.strokes[number].pricks.remove(index)
      expect after(drawing, [:plug(spot)]) == expected
      expect after(drawing, List.filled(3, Edit.widen(spot))) == expected
    }
  }
}

test "an edit to a valve changes that valve alone" {
  valves = [Valve { along: 100 }, Valve { along: 150 }, Valve { along: 200, is_open: false }]
  drawing = drawing_of(List.filled(2, Stroke { ..bar.strokes[0], valves }))
  for number in 0..2 {
    for index, valve in valves {
      spot = Spot { stroke: number, along: valve.along }
      var expected = copy drawing
      expected.strokes[number].valves[index].is_open = not valve.is_open
      expect after(drawing, [:turn_valve(spot)]) == expected
      _ = expected.strokes[number].valves.remove(index)
      expect after(drawing, [:remove_valve(spot)]) == expected
    }
  }
}

test "removing strokes leaves the others in order" {
  strokes = List.filled_by(4, row => stroke([(300, 100 * (row + 1)), (600, 100 * (row + 1))]))
  expect after(drawing_of(strokes), [:remove([2, 0])]) == drawing_of([strokes[1], strokes[3]])
}

test "the pipe, the jets and the valves run out" {
  short: Edit = :lay(line([(300, 400), (340, 400)]), :thin)
  long: Edit = :lay(line([(100, 400), (1100, 400)]), :thin)
  expect after(after(Drawing {}, List.filled(90, short)), [short]) fails Refusal.out_of_pipe
  expect after(after(Drawing {}, List.filled(24, long)), [short]) fails Refusal.out_of_pipe

  jets = List.filled_by(60, along => Edit.prick(Spot { stroke: 0, along }, -90))
  expect after(after(bar, jets), [:prick(middle, -90)]) fails Refusal.out_of_jets
  valves = List.filled_by(90, along => Edit.fit_valve(Spot { stroke: 0, along }))
  expect after(after(bar, valves), [:fit_valve(middle)]) fails Refusal.out_of_valves
}

test "the wall has room for exactly 600 corners and 24,000 units" {
  zigzag = line(List.filled_by(598, step => (300 + step, 400 + 10 * (step % 2))))
  expect after(bar, [:lay(zigzag, :thin)]).strokes.size == 2
  expect after(bar, [
    :lay(Polyline { corners: zigzag.corners + [at(900.0, 500.0)] }, :thin),
  ]) fails Refusal.out_of_pipe

  full = after(bar, List.filled(23, Edit.lay(line([(100, 400), (1100, 400)]), :thin)))
  expect after(full, [:lay(line([(100, 500), (800, 500)]), :thin)]).strokes.size == 25
  expect after(full, [:lay(line([(100, 500), (801, 500)]), :thin)]) fails Refusal.out_of_pipe
}

// The Valve tool is used up on the first pipe, and then each of 89 branches comes with a valve.
fn most_valved() -> Drawing {
  rows = line([(14, 20), (1186, 20), (1186, 190), (14, 190), (14, 360), (1186, 360)])
  var drawing = after(Drawing {}, [:lay(rows, :thin)])
  for number in 0..90 {
    apply(edit drawing, :fit_valve(Spot { stroke: 0, along: 1200 + number }))
  }

  for number in 0..89 {
    x = 70 + 48 * (number % 23)
    (from, to) = [(20, 170), (190, 340), (360, 510), (510, 660)][number / 23]
    apply(edit drawing, :lay(line([(x, from), (x, to)]), :thin))
  }

  drawing
}

test "whatever edits make fits a wall, and so can go by link, even with 179 valves" {
  set_time_limit(120s)
  var drawing = most_valved(), dice = random.new(1)
  expect drawing.strokes.sum(pipe => pipe.valves.size) == 179
  for _ in 0..400 {
    expect fits_a_wall(drawing)
    number = 1 + dice.below(drawing.strokes.size - 1)
    spot = Spot { stroke: number, along: dice.below(drawing.strokes[number].line.length()) }
    corners = List.filled_by(2 + dice.below(60), step => (200 + 9 * step, 60 + dice.below(100)))
    change: Edit = match dice.below(10) {
      0 => :remove([number])
      1..=4 => :lay(line(corners), :fat)
      5 | 6 => :fit_valve(spot)
      else => :prick(spot, -90)
    }

    apply(edit drawing, change) catch _ { continue }
  }
}

test "a new jet points upward, and leans toward the middle of the wall" {
  drawing = drawing_of([stroke([(300, 200), (900, 200), (900, 500)])])
  expect [100, 500, 700].map(along => first_aim(drawing, Spot { stroke: 0, along }))
    == [-76, -104, -128]
}
