import ./drawing { Prick }
import ./shapes { Doodle, doodled, stroke }

test "what's shown for every junction adds up" (doodles: [Doodle], positions: [u8]) {
  var drawing = doodled(doodles)
  drawing.strokes.push(stroke([(132, 612), (482, 612), (132, 337)]))
  for number, position in positions[..min(positions.size, drawing.strokes.size)] {
    edit pricked = drawing.strokes[number]
    pricked.pricks.push(Prick { along: min(Int(position), pricked.line.length()), aim: 0 })
  }

  fountain = Fountain(drawing)
  for join in fountain.joins {
    found = balance(fountain, join)
    expect found.entering.sum() == found.leaving.sum()
  }
}
