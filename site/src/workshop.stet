// The drawing that's on the wall, its history, and the hand that's working on it.
import storage
import extra/undo
import widgets/toasts
import ./checklist
import ./gesture { Gesture, Tool }
import ./motion/garden
import ./motion/spray { Stream }
import ./pipes/drawing { Bore, Drawing }
import ./pipes/edits { Edit, Refusal }
import ./pipes/fountain { Fountain }
import ./pipes/lettering
import ./pipes/point { Point }

// A gesture belongs to the pointer that began it, so a second finger or a palm can't spoil it.
data Hold { pointer: Int, gesture: Gesture }

// `reach` is how far the pointer may miss by, in the wall's units.
pub data Hand { point: Point, reach: F64 }

live saved = storage.slot("drawing", first_drawing(), on.outside_change: forget_history())
pub live fountain = Fountain(@saved.value)

var history = empty_history()
pub live can_undo = @history.can_undo()
pub live can_redo = @history.can_redo()

pub var tool = Tool.draw
pub var bore = Bore.medium
pub var hand: Hand? = none
var hold: Hold? = none

pub live gesture = @hold.map(hold => copy hold.gesture)

// What letting go now would do.
pub live plan = @hold?.gesture.outcome(@fountain, @tool, @bore)

// A jet turns while it's being dragged. Its aim has no effect on the flow, so nothing is solved
// again.
live resting_streams = spray.streams_of(@fountain)

pub live streams = @resting_streams.map(stream => match @plan {
  some(:aim(spot, aim)) if spot == stream.spot => Stream { ..stream, aim }
  else => stream
})

pub live watered = garden.watered(@streams)

fn empty_history() -> undo.History<Drawing> { undo.History<Drawing>.new(max_steps: 200) }

fn first_drawing() -> Drawing {
  lettering.write("Splash") catch _ { panic("these letters all exist") }
}

// Another tab has changed the drawing, and Undo mustn't erase its work.
fn forget_history() {
  @history.clear()
  @hold = none
}

pub fn choose_tool(chosen: Tool) {
  if chosen != @tool { @hold = none }
  @tool = chosen
}

pub fn choose_bore(chosen: Bore) {
  @bore = chosen
  choose_tool(:draw)
}

pub fn press(pointer: Int, at: Hand) {
  if @hold is some(hold) and hold.pointer != pointer { return }
  @hand = at
  @hold = Hold { pointer, gesture: Gesture(@fountain, at.point, at.reach) }
}

pub fn move(pointer: Int, at: Hand) {
  if edit @hold is some(hold) {
    if hold.pointer != pointer { return }
    hold.gesture.move_to(at.point)
  }

  @hand = at
}

pub fn release(pointer: Int) {
  if @hold?.pointer != pointer { return }
  change = copy @plan
  @hold = none
  make(change else return)
}

pub fn cancel(pointer: Int) {
  if @hold?.pointer == pointer { @hold = none }
}

pub fn drop_gesture() { @hold = none }
pub fn withdraw_hand() { @hand = none }

table excuse(refusal: Refusal) -> Str {
  :out_of_pipe   => "There isn’t enough pipe left for that. Rub some out first."
  :out_of_jets   => "That’s all the jets there are. Rub one out first."
  :out_of_valves => "That’s all the valves there are. Rub one out first."
}

fn make(change: Edit) {
  var changed = copy @saved.value
  edits.apply(edit changed, change) catch refusal {
    toasts.show(excuse(refusal), kind: :warning)
    return
  }

  before = copy @fountain
  show(changed)
  checklist.tick_off(change, before, @fountain)
}

// Puts a drawing on the wall, as one step that can be undone.
pub fn show(next: Drawing) {
  @hold = none
  if next == @saved.value { return }
  @history.record(@saved.value)
  @saved.set(next)
}

pub fn step_back() {
  var shown = copy @saved.value
  @hold = none
  if @history.undo(edit shown) { @saved.set(shown) }
}

pub fn step_forward() {
  var shown = copy @saved.value
  @hold = none
  if @history.redo(edit shown) { @saved.set(shown) }
}
