// Marks that show what a gesture is doing, and what a tap would touch.
import browser
import ../gesture { Gesture, Target, Tool }
import ../pipes/edits { Edit }
import ../pipes/fountain { Fountain }
import ../pipes/hydrant
import ../pipes/point { Point, at }
import ../pipes/polyline { Polyline }
import ../pipes/sketch
import ./brush { Pen, disc, line, ring }

const chalk = "rgb(255 250 235 / 0.9)"
const joining = "#7dff9a"
const doomed = "rgb(255 90 90 / 0.6)"

pub fn paint_gesture(pen: Pen, fountain: Fountain, gesture: Gesture, plan: Edit?) {
  match plan {
    some(:aim(spot, _)) => {
      pen.set_line_dash([2.0, 9.0])
      line(pen, [fountain.point_of(spot), gesture.tip()], 3.0, chalk)
      pen.set_line_dash(List<F64>())
      disc(pen, gesture.tip(), 7.0, chalk)
    }
    some(:remove(numbers)) => {
      for number in numbers { outline(pen, fountain, number, doomed) }
      line(pen, gesture.trail, 12.0, "rgb(255 170 190 / 0.5)")
    }
    some(:lay(pipe, bore)) => {
      line(pen, pipe.corners, 2.0 * bore.radius, "rgb(255 200 150 / 0.3)")
      line(pen, gesture.trail, 4.0, chalk)
      paint_joins(pen, fountain, pipe)
    }
    else => line(pen, gesture.trail, 4.0, chalk)
  }
}

// A ring on each end that a new pipe will join, whether it's that pipe's or another's.
fn paint_joins(pen: Pen, fountain: Fountain, pipe: Polyline) {
  for end in sketch.joined_ends(fountain, pipe) { ring(pen, end, 21.0, 4.0, joining) }
}

pub fn paint_target(pen: Pen, fountain: Fountain, tool: Tool, target: Target) {
  color = if tool == :erase { doomed } else { "rgb(255 255 255 / 0.55)" }
  match target {
    :hydrant => ring(pen, hydrant.wheel, hydrant.wheel_size + 10.0, 3.0, chalk)
    :jet(spot) | :valve(spot) => ring(pen, fountain.point_of(spot), 22.0, 4.0, color)
    :pipe(spot) if tool is :erase | :resize => outline(pen, fountain, spot.stroke, color)
    :pipe(spot) => ring(pen, fountain.point_of(spot), 17.0, 3.0, color)
  }
}

fn outline(pen: Pen, fountain: Fountain, number: Size, color: Str) {
  stroke = fountain.drawing.strokes[number]
  line(pen, stroke.line.corners, 2.0 * stroke.bore.radius + 8.0, color)
}

pub fn paint_cursor(pen: Pen, middle: Point) {
  for (width, color) in [(6.0, "#0b1320"), (3.0, "white")] {
    line(pen, [middle - at(11.0, 0.0), middle + at(11.0, 0.0)], width, color)
    line(pen, [middle - at(0.0, 11.0), middle + at(0.0, 11.0)], width, color)
  }
}
