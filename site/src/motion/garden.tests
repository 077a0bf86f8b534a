import ../pipes/drawing { Aim, Drawing, Prick, Stroke }
import ../pipes/fountain { Fountain }
import ../pipes/shapes { stroke }
import ./spray

fn flowers_watered(aim: Aim, is_hydrant_on: Bool = true) -> List<Int> {
  pipe = Stroke { ..stroke([(132, 612), (732, 612)]), pricks: [Prick { along: 392, aim }] }
  flags = watered(spray.streams_of(Fountain(Drawing { strokes: [pipe], is_hydrant_on })))
  List.filled_by(flower_count, number => number).filter(number => flags[number])
}

test "a jet waters the flower that it lands by, and a dry one waters none" {
  // The jet is at 524. Aimed level, it leaves at 543 and falls 60 while it goes 266 further.
  expect flowers_watered(-90) == [3] and flowers_watered(0) == [6]
  expect flowers_watered(-90, is_hydrant_on: false).is_empty()
}

test "a flower blooms while it's watered, and wilts afterward" {
  var garden = Garden {}
  garden.advance([true] + List.filled(9, false), 3.0)
  expect garden.growth[..2] == [1.0, 0.0]
  garden.advance(List.filled(10, false), 2.5)
  expect garden.growth[0] == 0.5
}
