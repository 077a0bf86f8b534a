import ../pipes/drawing { Prick, Stroke }
import ../pipes/point { at }
import ../pipes/shapes { drawing_of, stroke }

test "bubbles run from the hydrant to the jet, whichever way the pipe was drawn, and no further" {
  for (corners, along) in [([(132, 612), (732, 612)], 400), ([(732, 612), (132, 612)], 200)] {
    pipe = Stroke { ..stroke(corners), pricks: [Prick { along, aim: -90 }] }
    [current] = currents(Fountain(drawing_of([pipe]))) else panic("one part of the pipe has a flow")
    expect current.beads.first() == at(132.0, 612.0) and current.beads.last() == at(532.0, 612.0)
  }
}
