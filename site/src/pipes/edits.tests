import random
import ./drawing { Valve }
import ./fountain { Fountain }
import ./joins
import ./scribbles { scribbled }
import ./shapes { Doodle, after, drawing_of, line, stroke }

const bar = drawing_of([stroke([(300, 200), (600, 200)])])
const middle = Spot { stroke: 0, along: 150 }

fn valves_on(corners: [(Int, Int)]) -> List<Int> {
  after(bar, [:lay(line(corners), :thin)]).strokes[1].valves.map(valve => valve.along)
}

test "a long branch gets a valve near the end that's joined" {
  expect valves_on([(400, 200), (400, 500)]) == [46]
  expect valves_on([(400, 500), (400, 200)]) == [254]
  expect valves_on([(132, 612), (500, 612)]) == [46]
}

test "a short branch gets no valve, and nor does a pipe that joins nothing" {
  expect valves_on([(400, 200), (400, 340)]).is_empty()
  expect valves_on([(400, 100), (400, 500)]).is_empty()
}

test "a hole widens twice, and is then plugged" {
  var drawing = after(bar, [:prick(middle, -90), :prick(Spot { stroke: 0, along: 20 }, 0)])
  expected: List<List<Hole>> = [[:spout, :pinprick], [:gusher, :pinprick], [:pinprick]]
  for holes in expected {
    apply(edit drawing, :widen(middle))
    expect drawing.strokes[0].pricks.map(prick => prick.hole) == holes
  }
}

test "a valve can go at the very end of a pipe" {
  expect after(bar, [:fit_valve(Spot { stroke: 0, along: 300 })]).strokes[0].valves[0].along == 299
}

// Where the valves on the first stroke are.
fn valve_points(drawing: Drawing) -> List<Point> {
  pipe = drawing.strokes[0]
  pipe.valves.map(valve => pipe.line.point_at(valve.along).rounded())
}

// Fits a valve at `tapped` on a pipe that has a branch from each of the tees, both ways round.
fn expect_slide(corners: [(Int, Int)], tees: [(Int, Int)], tapped: (Int, Int), to: (Int, Int)) {
  for pipe in [stroke(corners), stroke(corners.reversed())] {
    drawing = drawing_of([pipe] + tees.map(((x, y)) => stroke([(x, y), (x + 30, y + 90)])))
    along = pipe.line.nearest(shapes.points([tapped])[0], 1.0) else panic("it's on the pipe")
    [found] = valve_points(after(drawing, [:fit_valve(Spot { stroke: 0, along })]))
      else panic("one valve is fitted")
    expect found.distance_to(shapes.points([to])[0]) < 1.5
  }
}

test "a valve slides 30 clear, or to the pipe's end, or midway between two junctions" {
  level = [(300, 200), (600, 200)]
  expect_slide(level, [(400, 200)], (429, 200), (430, 200))
  expect_slide(level, [(400, 200)], (450, 200), (450, 200))
  expect_slide(level, [(580, 200)], (585, 200), (600, 200))
  expect_slide(level, [(400, 200), (440, 200)], (405, 200), (420, 200))
  expect_slide([(132, 612), (400, 612)], [], (140, 612), (162, 612))
}

test "from right on a junction, a valve goes left, or else down, or the only way there is" {
  expect_slide([(300, 200), (600, 200)], [(400, 200)], (400, 200), (370, 200))
  expect_slide([(400, 300), (400, 500)], [(400, 400)], (400, 400), (400, 430))
  expect_slide([(398, 100), (402, 500)], [(400, 300)], (400, 300), (400, 270))
  expect_slide([(400, 100), (400, 200), (500, 200)], [(400, 200)], (400, 200), (400, 170))
  expect_slide([(300, 250), (400, 200), (300, 150)], [(400, 200)], (400, 200), (373, 213))
  expect_slide([(400, 200), (600, 200)], [(400, 200)], (400, 200), (430, 200))
}

test "valves that slide to one spot become one, which is shut if any of them was" {
  for is_first_open in [false, true] {
    var drawing = bar
    drawing.strokes[0].valves = [
      Valve { along: 103, is_open: is_first_open },
      Valve { along: 127, is_open: not is_first_open },
    ]
    expect after(drawing, [:lay(line([(400, 200), (400, 300)]), :thin)]).strokes[0].valves
      == [Valve { along: 130, is_open: false }]
  }
}

fn junctions_on(all_joins: [joins.Join], number: Size) -> List<Int> {
  all_joins.flat_map(join => [join.end, :pipe(join.onto)]).filter_map(place => match place {
    :pipe(spot) if spot.stroke == number => spot.along
    else => none
  })
}

// A plain model, which tries every position. A valve takes the nearest of the clearest that it can
// reach without passing a junction, on whichever side it has gone of one that it was right on.
fn has_slid(pipe: Polyline, junctions: [Int], from: Int, to: Int) -> Bool {
  clearances = List.filled_by(pipe.length(), along => {
    is_beyond = junctions.any(junction => (junction <= along) != (junction <= to))
    if is_beyond {
      -1
    } else {
      min(junctions.map(junction => (junction - along).abs()).min() else 30, 30)
    }
  })

  junctions.all(junction => junction == from or (junction < from) == (junction <= to))
    and clearances.max() == clearances[to]
    and (clearances[to] < 30
      or clearances[min(from, to)..max(from, to) + 1].count(gap => gap == 30) == 1)
}

test "a valve that's fitted anywhere slides as far as it needs to and can, and no other moves" (
  seed: u32,
) {
  drawing = scribbled(seed)
  var dice = random.new(seed)
  for number, pipe in drawing.strokes {
    junctions = junctions_on(joins.find(drawing), number)
    for wanted in junctions + [dice.below(pipe.line.length())] {
      var bare = copy drawing
      bare.strokes[number].valves = []
      var fitted = after(bare, [:fit_valve(Spot { stroke: number, along: wanted })])
      valve = fitted.strokes[number].valves.pop() else panic("a valve is fitted")
      expect fitted == bare and valve.is_open
      expect has_slid(pipe.line, junctions, min(wanted, pipe.line.length() - 1), valve.along)
    }
  }
}

test "a new line moves just the valves that its own junctions crowd" (seed: u32, doodle: Doodle) {
  var before = scribbled(seed)
  for edit pipe in before.strokes { pipe.valves.truncate(1) }
  laid = after(before, [:lay(line(doodle.corners()), :thin)])
  (old_joins, all_joins) = (joins.find(before), joins.find(laid))
  for number, pipe in before.strokes {
    now = laid.strokes[number]
    expect Stroke { ..now, valves: pipe.valves } == pipe and now.valves.size == pipe.valves.size
    for index, valve in pipe.valves {
      made = junctions_on(all_joins.filter(join => not old_joins.has(join)), number)
      moved = now.valves[index]
      expect moved.is_open == valve.is_open
      expect if made.any(junction => (junction - valve.along).abs() < 30) {
        has_slid(pipe.line, junctions_on(all_joins, number), valve.along, moved.along)
      } else {
        moved == valve
      }
    }
  }
}

test "the valve that comes with a branch keeps clear of where the branch ends on itself" {
  expect valves_on([(400, 200), (400, 400), (500, 400), (500, 256), (400, 256)]) == [86]
}

type Miss = Int where -40 <= it <= 40

test "a shut valve stops a branch just if it's seen to be before the tee" (
  miss: Miss,
  is_backward: Bool,
  is_valve_first: Bool,
) {
  main: List<(Int, Int)> = [(132, 612), (700, 612)]
  fit = Edit.fit_valve(Spot { stroke: 0, along: if is_backward { 300 - miss } else { 268 + miss } })
  branch = Edit.lay(line([(400, 612), (400, 500)]), :thin)
  var drawing = after(
    drawing_of([stroke(if is_backward { main.reversed() } else { main })]),
    if is_valve_first { [fit, branch] } else { [branch, fit] },
  )

  drawing.strokes[0].valves[0].is_open = false
  seen = valve_points(drawing)[0].x
  expect (seen - 400.0).abs() >= 30.0
  expect Fountain(drawing).run_at(Spot { stroke: 1, along: 50 }).is_wet == (seen > 400.0)
}

test "an open and a shut valve that were saved in one place open together" {
  var drawing = bar
  drawing.strokes[0].valves = [Valve { along: 150 }, Valve { along: 150, is_open: false }]
  expect after(drawing, [:turn_valve(middle)]).strokes[0].valves
    == List.filled(2, Valve { along: 150 })
}

test "an edit to a jet changes that jet alone" (seed: u32) {
  drawing = scribbled(seed)
  for number, pipe in drawing.strokes {
    for index, prick in pipe.pricks {
      spot = Spot { stroke: number, along: prick.along }
      var expected = copy drawing
      expected.strokes[number].pricks[index].aim = 7
      expect after(drawing, [:aim(spot, 7)]) == expected
      _ = expected.strokes[number].pricks.remove(index)
      expect after(drawing, [:plug(spot)]) == expected
      expect after(drawing, List.filled(3, Edit.widen(spot))) == expected
    }
  }
}

test "an edit to a valve changes that valve alone" {
  valves = [Valve { along: 100 }, Valve { along: 150 }, Valve { along: 200, is_open: false }]
  drawing = drawing_of(List.filled(2, Stroke { ..bar.strokes[0], valves }))
  for number in 0..2 {
    for index, valve in valves {
      spot = Spot { stroke: number, along: valve.along }
      var expected = copy drawing
      expected.strokes[number].valves[index].is_open = not valve.is_open
      expect after(drawing, [:turn_valve(spot)]) == expected
      _ = expected.strokes[number].valves.remove(index)
      expect after(drawing, [:remove_valve(spot)]) == expected
    }
  }
}

test "removing strokes leaves the others in order" {
  strokes = List.filled_by(4, row => stroke([(300, 100 * (row + 1)), (600, 100 * (row + 1))]))
  expect after(drawing_of(strokes), [:remove([2, 0])]) == drawing_of([strokes[1], strokes[3]])
}

test "the pipe, the jets and the valves run out" {
  short: Edit = :lay(line([(300, 400), (340, 400)]), :thin)
  long: Edit = :lay(line([(100, 400), (1100, 400)]), :thin)
  expect after(after(Drawing {}, List.filled(90, short)), [short]) fails Refusal.out_of_pipe
  expect after(after(Drawing {}, List.filled(24, long)), [short]) fails Refusal.out_of_pipe

  jets = List.filled_by(60, along => Edit.prick(Spot { stroke: 0, along }, -90))
  expect after(after(bar, jets), [:prick(middle, -90)]) fails Refusal.out_of_jets
  valves = List.filled_by(90, along => Edit.fit_valve(Spot { stroke: 0, along }))
  expect after(after(bar, valves), [:fit_valve(middle)]) fails Refusal.out_of_valves
}

test "the wall has room for exactly 600 corners and 24,000 units" {
  zigzag = line(List.filled_by(598, step => (300 + step, 400 + 10 * (step % 2))))
  expect after(bar, [:lay(zigzag, :thin)]).strokes.size == 2
  expect after(bar, [
    :lay(Polyline { corners: zigzag.corners + [at(900.0, 500.0)] }, :thin),
  ]) fails Refusal.out_of_pipe

  full = after(bar, List.filled(23, Edit.lay(line([(100, 400), (1100, 400)]), :thin)))
  expect after(full, [:lay(line([(100, 500), (800, 500)]), :thin)]).strokes.size == 25
  expect after(full, [:lay(line([(100, 500), (801, 500)]), :thin)]) fails Refusal.out_of_pipe
}

// The Valve tool is used up on the first pipe, and then each of 89 branches comes with a valve.
fn most_valved() -> Drawing {
  rows = line([(14, 20), (1186, 20), (1186, 190), (14, 190), (14, 360), (1186, 360)])
  var drawing = after(Drawing {}, [:lay(rows, :thin)])
  for number in 0..90 {
    apply(edit drawing, :fit_valve(Spot { stroke: 0, along: 1200 + number }))
  }

  for number in 0..89 {
    x = 70 + 48 * (number % 23)
    (from, to) = [(20, 170), (190, 340), (360, 510), (510, 660)][number / 23]
    apply(edit drawing, :lay(line([(x, from), (x, to)]), :thin))
  }

  drawing
}

test "whatever edits make fits a wall, and so can go by link, even with 179 valves" {
  set_time_limit(120s)
  var drawing = most_valved(), dice = random.new(1)
  expect drawing.strokes.sum(pipe => pipe.valves.size) == 179
  for _ in 0..400 {
    expect fits_a_wall(drawing)
    number = 1 + dice.below(drawing.strokes.size - 1)
    spot = Spot { stroke: number, along: dice.below(drawing.strokes[number].line.length()) }
    corners = List.filled_by(2 + dice.below(60), step => (200 + 9 * step, 60 + dice.below(100)))
    change: Edit = match dice.below(10) {
      0 => :remove([number])
      1..=4 => :lay(line(corners), :fat)
      5 | 6 => :fit_valve(spot)
      else => :prick(spot, -90)
    }

    apply(edit drawing, change) catch _ { continue }
  }
}

test "a new jet points upward, and leans toward the middle of the wall" {
  drawing = drawing_of([stroke([(300, 200), (900, 200), (900, 500)])])
  expect [100, 500, 700].map(along => first_aim(drawing, Spot { stroke: 0, along }))
    == [-76, -104, -128]
}
