import ./fountain { Fountain }

test "every jet of the creatures is running" {
  for sample in [Sample.whale, Sample.snail] {
    expect Fountain(sample.drawing()).jets.all(jet => jet.amount.ml > 0)
  }
}

test "opening the loop revives the thirsty garden" {
  var drawing = Sample.thirsty.drawing()
  expect Fountain(drawing).jets[7].pressure < 20.0
  drawing.strokes[1].valves[0].is_open = true
  expect Fountain(drawing).jets[7].pressure > 500.0
}
