// A mouse's taps on a drawing, for the tests that don't need the page.
import ./gesture { Gesture, Tool }
import ./pipes/drawing { Drawing }
import ./pipes/edits { Edit }
import ./pipes/fountain { Fountain }
import ./pipes/point { Point }
import ./pipes/shapes { after }

pub fn tap_on(drawing: Drawing, tool: Tool, point: Point) -> Edit? {
  fountain = Fountain(drawing)
  Gesture(fountain, point, 22.0).outcome(fountain, tool, :fat)
}

pub fn after_tap(drawing: Drawing, tool: Tool, point: Point) -> Drawing {
  after(drawing, [tap_on(drawing, tool, point) else panic("the tap is in reach")])
}
