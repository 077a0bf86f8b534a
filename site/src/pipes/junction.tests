import ./drawing { Prick }
import ./shapes { Doodle, doodled, drawing_of, pricked, stroke }

test "what's shown for every junction adds up" (doodles: [Doodle], positions: [u8]) {
  var drawing = doodled(doodles)
  drawing.strokes.push(stroke([(132, 612), (482, 612), (132, 337)]))
  for number, position in positions[..min(positions.size, drawing.strokes.size)] {
    edit pipe = drawing.strokes[number]
    pipe.pricks.push(Prick { along: min(Int(position), pipe.line.length()), aim: 0 })
  }

  fountain = Fountain(drawing)
  for join in fountain.joins {
    found = balance(fountain, join)
    for unit in Unit.all {
      expect found.entering.sum(amount => unit.figure(amount))
        == found.leaving.sum(amount => unit.figure(amount))
    }
  }
}

fn rates(side: [Amount]) -> List<Int> { side.map(amount => amount.ml).sorted().reversed() }

test "a junction lists each pipe that meets there, and none from another junction" {
  // Each pipe has a jet at its far end.
  fountain = Fountain(drawing_of([
    pricked(stroke([(132, 612), (1132, 612)]), [1000]),
    pricked(stroke([(532, 612), (432, 412)]), [224], hole: :gusher),
    pricked(stroke([(532, 612), (732, 312)]), [361], hole: :spout),
    pricked(stroke([(832, 612), (832, 112)]), [500]),
  ]))

  [far, gusher, spout, tall] =
    fountain.jets.map(jet => jet.amount.ml) else panic("there are four jets")
  total = far + gusher + spout + tall
  expect far > tall > 0
  for join in fountain.joins {
    found = balance(fountain, join)
    expected: (List<Int>, List<Int>) = match fountain.point_of(join.onto).x.to_int_clamped() {
      132 => ([total], [total])
      532 => ([total], [gusher, spout, far + tall])
      else => ([far + tall], [far, tall])
    }

    expect (rates(found.entering), rates(found.leaving)) == expected
  }
}
