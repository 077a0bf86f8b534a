import random
import test_tabs { BrowserTab }
import ../hands { drag, is_water, open_empty_wall, open_old_save, saved, tap, whole }
import ./edits { Edit }
import ./fountain { Fountain }
import ./scribbles { scribbled }
import ./shapes { Doodle, after, drawing_of, line, stroke }

const bar = drawing_of([stroke([(300, 200), (600, 200)])])

fn valves_on(corners: [(Int, Int)]) -> List<Int> {
  after(bar, [:lay(line(corners), :thin)]).strokes[1].valves.map(valve => valve.along)
}

test "a long branch gets a valve near the end that's joined" {
  expect valves_on([(400, 200), (400, 500)]) == [46]
  expect valves_on([(400, 500), (400, 200)]) == [254]
  expect valves_on([(132, 612), (500, 612)]) == [46]
}

test "a short branch gets no valve, and nor does a pipe that joins nothing" {
  expect valves_on([(400, 200), (400, 340)]).is_empty()
  expect valves_on([(400, 100), (400, 500)]).is_empty()
}

test "the valve that comes with a branch keeps clear of where the branch ends on itself" {
  expect valves_on([(400, 200), (400, 400), (500, 400), (500, 256), (400, 256)]) == [86]
}

test "a valve can go at the very end of a pipe" {
  expect after(bar, [:fit_valve(Spot { stroke: 0, along: 300 })]).strokes[0].valves[0].along == 299
}

// Where the valves on the first stroke are.
fn valve_points(drawing: Drawing) -> List<Point> {
  pipe = drawing.strokes[0]
  pipe.valves.map(valve => pipe.line.point_at(valve.along).rounded())
}

// Fits a valve at `tapped` on a pipe that has a branch from each of the tees, both ways round.
fn expect_slide(corners: [(Int, Int)], tees: [(Int, Int)], tapped: (Int, Int), to: (Int, Int)) {
  for pipe in [stroke(corners), stroke(corners.reversed())] {
    drawing = drawing_of([pipe] + tees.map(((x, y)) => stroke([(x, y), (x + 30, y + 90)])))
    along = pipe.line.nearest(shapes.points([tapped])[0], 1.0) else panic("it's on the pipe")
    [found] = valve_points(after(drawing, [:fit_valve(Spot { stroke: 0, along })]))
      else panic("one valve is fitted")
    expect found.distance_to(shapes.points([to])[0]) < 1.5
  }
}

test "a valve slides 30 clear, or to the pipe's end, or midway between two junctions" {
  level = [(300, 200), (600, 200)]
  expect_slide(level, [(400, 200)], (429, 200), (430, 200))
  expect_slide(level, [(400, 200)], (450, 200), (450, 200))
  expect_slide(level, [(580, 200)], (585, 200), (600, 200))
  expect_slide(level, [(400, 200), (440, 200)], (405, 200), (420, 200))
  expect_slide([(132, 612), (400, 612)], [], (140, 612), (162, 612))
}

test "from right on a junction, a valve goes left, or else down, or the only way there is" {
  expect_slide([(300, 200), (600, 200)], [(400, 200)], (400, 200), (370, 200))
  expect_slide([(400, 300), (400, 500)], [(400, 400)], (400, 400), (400, 430))
  expect_slide([(398, 100), (402, 500)], [(400, 300)], (400, 300), (400, 270))
  expect_slide([(400, 100), (400, 200), (500, 200)], [(400, 200)], (400, 200), (400, 170))
  expect_slide([(300, 250), (400, 200), (300, 150)], [(400, 200)], (400, 200), (373, 213))
  expect_slide([(400, 200), (600, 200)], [(400, 200)], (400, 200), (430, 200))
}

test "valves that slide to one spot become one, which is shut if any of them was" {
  for is_first_open in [false, true] {
    var drawing = bar
    drawing.strokes[0].valves = [
      Valve { along: 103, is_open: is_first_open },
      Valve { along: 127, is_open: not is_first_open },
    ]
    expect after(drawing, [:lay(line([(400, 200), (400, 300)]), :thin)]).strokes[0].valves
      == [Valve { along: 130, is_open: false }]
  }
}

// A plain model of which positions on a stroke have a junction.
fn tees_on(all_joins: [joins.Join], number: Size) -> List<Int> {
  all_joins.flat_map(join => [join.end, :pipe(join.onto)]).filter_map(place => match place {
    :pipe(spot) if spot.stroke == number => spot.along
    else => none
  })
}

// A plain model, which tries every position. A valve takes the nearest of the clearest that it can
// reach without passing a junction, on whichever side it has gone of one that it was right on.
fn has_slid(pipe: Polyline, junctions: [Int], from: Int, to: Int) -> Bool {
  clearances = List.filled_by(pipe.length(), along => {
    is_beyond = junctions.any(junction => (junction <= along) != (junction <= to))
    if is_beyond {
      -1
    } else {
      min(junctions.map(junction => (junction - along).abs()).min() else 30, 30)
    }
  })

  junctions.all(junction => junction == from or (junction < from) == (junction <= to))
    and clearances.max() == clearances[to]
    and (clearances[to] < 30
      or clearances[min(from, to)..max(from, to) + 1].count(gap => gap == 30) == 1)
}

test "a valve that's fitted anywhere slides as far as it needs to and can, and no other moves" (
  seed: u32,
) {
  drawing = scribbled(seed)
  var dice = random.new(seed)
  for number, pipe in drawing.strokes {
    junctions = tees_on(joins.find(drawing), number)
    for wanted in junctions + [dice.below(pipe.line.length())] {
      var bare = copy drawing
      bare.strokes[number].valves = []
      var fitted = after(bare, [:fit_valve(Spot { stroke: number, along: wanted })])
      valve = fitted.strokes[number].valves.pop() else panic("a valve is fitted")
      expect fitted == bare and valve.is_open
      expect has_slid(pipe.line, junctions, min(wanted, pipe.line.length() - 1), valve.along)
    }
  }
}

test "a new line moves just the valves that its own junctions crowd" (seed: u32, doodle: Doodle) {
  var before = scribbled(seed)
  for edit pipe in before.strokes { pipe.valves.truncate(1) }
  laid = after(before, [:lay(line(doodle.corners()), :thin)])
  (old_joins, all_joins) = (joins.find(before), joins.find(laid))
  for number, pipe in before.strokes {
    now = laid.strokes[number]
    expect Stroke { ..now, valves: pipe.valves } == pipe and now.valves.size == pipe.valves.size
    for index, valve in pipe.valves {
      made = tees_on(all_joins.filter(join => not old_joins.has(join)), number)
      moved = now.valves[index]
      expect moved.is_open == valve.is_open
      expect if made.any(junction => (junction - valve.along).abs() < 30) {
        has_slid(pipe.line, tees_on(all_joins, number), valve.along, moved.along)
      } else {
        moved == valve
      }
    }
  }
}

type Miss = Int where -40 <= it <= 40

test "a shut valve stops a branch just if it's seen to be before the tee" (
  miss: Miss,
  is_backward: Bool,
  is_valve_first: Bool,
) {
  main: List<(Int, Int)> = [(132, 612), (700, 612)]
  fit = Edit.fit_valve(Spot { stroke: 0, along: if is_backward { 300 - miss } else { 268 + miss } })
  branch = Edit.lay(line([(400, 612), (400, 500)]), :thin)
  var drawing = after(
    drawing_of([stroke(if is_backward { main.reversed() } else { main })]),
    if is_valve_first { [fit, branch] } else { [branch, fit] },
  )

  drawing.strokes[0].valves[0].is_open = false
  seen = valve_points(drawing)[0].x
  expect (seen - 400.0).abs() >= 30.0
  expect Fountain(drawing).run_at(Spot { stroke: 1, along: 50 }).is_wet == (seen > 400.0)
}

// The valves on the first pipe, but for the one that it came with by the hydrant.
fn valves_in(tab: BrowserTab) -> List<((Int, Int), Bool)> {
  pipe = saved(tab).strokes[0]
  pipe.valves[1..].map(valve => (whole(pipe.line.point_at(valve.along)), valve.is_open))
}

test "a valve that's fitted by a tee slides clear, whichever way its pipe was drawn"
    with test_tabs {
  set_time_limit(120s)
  main: List<(Int, Int)> = [(132, 612), (700, 612)]
  tab = open_empty_wall()
  drag(tab, if each(false, true) { main.reversed() } else { main })
  drag(tab, [(400, 612), (400, 300)])
  tap(tab, 400, 400)
  tap(tab, 600, 612)
  tab.click("Valve")
  for (tapped, fitted, running) in [(405, 430, "1 of 2"), (395, 370, "0 of 2")] {
    tap(tab, tapped, 612)
    expect valves_in(tab) == [((fitted, 612), true)] and tab.is_visible("2 of 2")
    tap(tab, fitted, 612)
    expect tab.is_visible(running) and not is_water(tab, 550, 612)
    for _ in 0..2 { tab.click("Undo") }
  }
}

test "a new line pushes a shut valve aside, and one Undo takes both back" with test_tabs {
  set_time_limit(120s)
  tab = open_empty_wall()
  drag(tab, [(132, 612), (700, 612)])
  tab.click("Valve")
  for _ in 0..2 { tap(tab, 400, 612) }
  tab.click("Draw")
  drag(tab, [(400, 612), (400, 300)])
  expect valves_in(tab) == [((370, 612), false)]
  expect is_water(tab, 300, 612) and not is_water(tab, 400, 400)
  tab.click("Undo")
  expect saved(tab).strokes.size == 1 and valves_in(tab) == [((400, 612), false)]
}

test "a saved wall opens with its valves where they were" with test_tabs {
  main = `{"line":{"corners":[{"x":132,"y":612},{"x":700,"y":612}]},"valves":[{"along":46},{"along":268}]}`
  branch = `{"line":{"corners":[{"x":400,"y":612},{"x":400,"y":300}]}}`
  tab = open_old_save(`{"strokes":[` + main + "," + branch + "]}")
  tap(tab, 400, 612)
  expect valves_in(tab) == [((400, 612), false)]
}
