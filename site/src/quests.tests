import ./pipes/drawing { Prick, Spot, Stroke }
import ./pipes/samples { Sample }
import ./pipes/shapes { drawing_of, line, stroke }

fn earned(drawing: Drawing, change: Edit) -> List<Quest> {
  var changed = copy drawing
  edits.apply(edit changed, change)
  Quest.all.filter(quest => quest.is_done_by(change, Fountain(drawing), Fountain(changed)))
}

fn spot(along: Int) -> Spot { Spot { stroke: 0, along } }

// A pipe from the hydrant with a spout at each position, aimed straight up.
fn row(positions: [Int]) -> Drawing {
  pricks = positions.map(along => Prick { along, aim: -90, hole: :spout })
  drawing_of([Stroke { ..stroke([(132, 612), (1162, 612)]), pricks }])
}

test "joining and crossing are told apart" {
  expect earned(row([]), :lay(line([(400, 300), (400, 612)]), :thin)) == [:join]
  expect earned(row([]), :lay(line([(400, 300), (400, 650)]), :thin)) == [:bridge]
}

test "a line that passes over an old corner counts as making a bridge" {
  bend = drawing_of([stroke([(250, 450), (394, 450), (300, 520)])])
  expect earned(bend, :lay(line([(400, 300), (400, 600)]), :thin)) == [:bridge]
}

test "a new bridge counts even if the same line makes a junction of an old one" {
  crossed = drawing_of([stroke([(300, 300), (700, 300)]), stroke([(500, 150), (500, 450)])])
  expect earned(crossed, :lay(line([(600, 400), (600, 200), (500, 300)]), :thin))
    == [:join, :bridge]
}

test "a prick only counts if water comes out" {
  expect earned(row([]), :prick(spot(100), -90)) == [:prick]
  expect earned(Drawing { ..row([]), is_hydrant_on: false }, :prick(spot(100), -90)).is_empty()
}

test "stealing takes a second jet" {
  expect earned(row([300, 600]), :widen(spot(300))) == [:steal]
  expect earned(row([300]), :widen(spot(300))).is_empty()
}

test "starving takes thin pipe" {
  var fat = row([300, 600, 900])
  fat.strokes[0].bore = :fat
  expect earned(fat, :resize(0)) == [:starve]
  expect earned(row([300, 600, 900]), :resize(0)).is_empty()
}

test "a loop revives a jet, but shutting off its rivals doesn't count as one" {
  thirsty = Sample.thirsty.drawing()
  expect earned(thirsty, :turn_valve(Spot { stroke: 1, along: 528 })).has(:revive)

  var rivals = row([300, 600, 700, 800])
  edits.apply(edit rivals, :fit_valve(spot(400)))
  expect earned(rivals, :turn_valve(spot(400))) == [:shut]
}

test "all ten flowers have to be watered" {
  var bed = row(List.filled_by(9, flower => 83 + 103 * flower))
  bed.strokes[0].bore = :fat
  expect earned(bed, :prick(spot(1010), -90)) == [:prick, :bloom]
  expect earned(bed, :prick(spot(20), -90)) == [:prick]
}
