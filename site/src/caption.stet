// The line under the wall. It reads the water where the pointer is, or else says what to do next.
import ./gesture { Tool }
import ./meters
import ./pipes/fountain { Fountain }
import ./readings
import ./workshop

table use_of(tool: Tool) -> Str {
  :draw   => "Drag to draw a pipe. Tap a pipe to prick it, tap a jet to widen it, and drag a jet to aim it."
  :valve  => "Tap a pipe to fit a valve. Tap a valve to shut it or open it."
  :resize => "Tap a pipe to make it thin, medium or fat."
  :erase  => "Tap a pipe, a jet or a valve to rub it out, or swipe across some pipes."
}

fn advice(fountain: Fountain, tool: Tool) -> Str {
  if fountain.drawing.strokes.is_empty() {
    return "Put your finger or your mouse on the hydrant, and draw a line out from it."
  }

  if not fountain.drawing.is_hydrant_on { return "The hydrant is off. Tap it to turn it on." }
  if tool != :draw { return use_of(tool) }
  if has_stray_pipe(fountain) {
    return "Gray pipes are dry. Join them to the hydrant, or to a pipe that has water in it."
  }

  if fountain.jets.is_empty() { "Now tap a pipe to prick it." } else { use_of(tool) }
}

// While a valve is shut, pipes may be dry on purpose.
fn has_stray_pipe(fountain: Fountain) -> Bool {
  fountain.runs.any(run => not run.is_wet)
    and fountain.drawing.strokes.all(stroke => stroke.valves.all(valve => valve.is_open))
}

fn reading() -> Text? {
  if workshop.gesture is some(held) and not held.is_tap { return none }
  hand = try workshop.hand
  readings.at(workshop.fountain, hand.point, hand.reach, meters.unit)
}

pub view Caption() {
  <footer>
    <p class="reading" role="status">{reading() else ""}</p>
    <p class="advice">{advice(workshop.fountain, workshop.tool)}</p>
  </footer>
}
