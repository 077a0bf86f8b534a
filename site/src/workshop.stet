// The walls, their histories, and the hand that's working on the open one.
import storage
import extra/undo
import widgets/toasts
import ./checklist
import ./gesture { Gesture, Tool }
import ./motion/garden
import ./motion/spray { Stream }
import ./pipes/drawing { Bore, Drawing }
import ./pipes/edits { Edit, Refusal }
import ./pipes/fountain { Fountain }
import ./pipes/point { Point }
import ./shelf/names { Name }
import ./shelf/saves
import ./shelf/shelf { Id, Shelf }

// A gesture belongs to the pointer that began it, so a second finger or a palm can't spoil it.
data Hold { pointer: Int, gesture: Gesture }

// `reach` is how far the pointer may miss by, in the wall's units.
pub data Hand { point: Point, reach: F64 }

pub var shelf = saves.load()
live other_tabs = storage.watch("", on.outside_change: catch_up())

// The water can take seconds to work out, so it follows the open drawing and not the whole shelf.
live drawing = copy @shelf.open_wall().drawing
pub live fountain = Fountain(@drawing)

var histories = Map<Id, undo.History<Drawing>>()
pub live can_undo = @histories.get(@shelf.open) is some(history) and history.can_undo()
pub live can_redo = @histories.get(@shelf.open) is some(history) and history.can_redo()

pub var tool = Tool.draw
pub var bore = Bore.medium
pub var hand: Hand? = none
var hold: Hold? = none

pub live gesture = @hold.map(hold => copy hold.gesture)

// What letting go now would do.
pub live plan = @hold?.gesture.outcome(@fountain, @tool, @bore)

// A jet turns while it's being dragged. Its aim has no effect on the flow, so nothing is solved
// again.
live resting_streams = spray.streams_of(@fountain)

pub live streams = @resting_streams.map(stream => match @plan {
  some(:aim(spot, aim)) if spot == stream.spot => Stream { ..stream, aim }
  else => stream
})

pub live watered = garden.watered(@streams)

fn empty_history() -> undo.History<Drawing> { undo.History<Drawing>.new(max_steps: 200) }

task settle_in {
  saves.keep_new_walls(@shelf)
  saves.note_open(@shelf.open, is_for_every_tab: false)
}

// A tab that's frozen in the background hears nothing of the others.
task catch_up_on_return {
  loop {
    await Window.wait_for(["visibilitychange"])
    catch_up()
  }
}

// Takes in what other tabs have done. Where they've changed a drawing, Undo mustn't erase their
// work.
fn catch_up() {
  news = saves.news()
  if news.changed.is_empty() and news.gone.is_empty() { return }
  before = copy @shelf
  @shelf.take_in(news, saves.random_gap())
  for id, _ in before.cards {
    if before.wall(id)?.drawing == @shelf.wall(id)?.drawing { continue }
    @histories.swap_remove(id)
    if id == before.open { @hold = none }
  }

  if @shelf.open != before.open { arrive() }
}

// A wall has been opened, which may be a new one.
fn arrive() {
  @hold = none
  saves.keep_new_walls(@shelf)
  saves.note_open(@shelf.open, is_for_every_tab: true)
}

pub fn open(id: Id) {
  catch_up()
  @shelf.choose(id)
  arrive()
}

// These two return false if they opened nothing.
pub fn start(name: Name?, chosen: Drawing) -> ignorable Bool {
  catch_up()
  @shelf.start(name, chosen, saves.random_gap()) catch _ { return refuse_another() }
  arrive()
  true
}

pub fn duplicate(id: Id) -> Bool {
  catch_up()
  original = copy (@shelf.wall(id) else return false).drawing
  @shelf.add(none, original, saves.random_gap()) catch _ { return refuse_another() }
  arrive()
  true
}

fn refuse_another() -> Bool {
  toasts.show("Your shelf is full. Throw a wall away first.", kind: :warning)
  false
}

pub fn rename(id: Id, name: Name) {
  catch_up()
  @shelf.rename(id, name)
  saves.keep(@shelf, id)
}

pub fn throw_away(id: Id) {
  catch_up()
  if not @shelf.cards.has(id) { return }
  was_open = id == @shelf.open
  @shelf.throw_away(id, saves.random_gap())
  @histories.swap_remove(id)

  // An empty wall that takes its place is saved first, or another tab would add one too.
  if was_open { arrive() }
  saves.erase(id)
}

pub fn choose_tool(chosen: Tool) {
  if chosen != @tool { @hold = none }
  @tool = chosen
}

pub fn choose_bore(chosen: Bore) {
  @bore = chosen
  choose_tool(:draw)
}

pub fn press(pointer: Int, at: Hand) {
  if @hold is some(hold) and hold.pointer != pointer { return }
  @hand = at
  @hold = Hold { pointer, gesture: Gesture(@fountain, at.point, at.reach) }
}

pub fn move(pointer: Int, at: Hand) {
  if edit @hold is some(hold) {
    if hold.pointer != pointer { return }
    hold.gesture.move_to(at.point)
  }

  @hand = at
}

pub fn release(pointer: Int) {
  if @hold?.pointer != pointer { return }
  change = copy @plan
  @hold = none
  make(change else return)
}

pub fn cancel(pointer: Int) {
  if @hold?.pointer == pointer { @hold = none }
}

pub fn drop_gesture() { @hold = none }
pub fn withdraw_hand() { @hand = none }

table excuse(refusal: Refusal) -> Str {
  :out_of_pipe   => "There isn’t enough pipe left for that. Rub some out first."
  :out_of_jets   => "That’s all the jets there are. Rub one out first."
  :out_of_valves => "That’s all the valves there are. Rub one out first."
}

fn make(change: Edit) {
  var changed = copy @drawing
  edits.apply(edit changed, change) catch refusal {
    toasts.show(excuse(refusal), kind: :warning)
    return
  }

  before = copy @fountain
  redraw_as_undo_step(changed)
  checklist.tick_off(change, before, @fountain)
}

// An edit that changed nothing isn't a step.
fn redraw_as_undo_step(next: Drawing) {
  if next == @drawing { return }
  @histories.get_or_insert(@shelf.open, empty_history()).record(@drawing)
  redraw(next)
}

fn redraw(next: Drawing) {
  @shelf.redraw(next)
  saves.keep(@shelf, @shelf.open)
}

pub fn step_back() {
  var shown = copy @drawing
  @hold = none
  if edit @histories.get(@shelf.open) is some(history) and history.undo(edit shown) {
    redraw(shown)
  }
}

pub fn step_forward() {
  var shown = copy @drawing
  @hold = none
  if edit @histories.get(@shelf.open) is some(history) and history.redo(edit shown) {
    redraw(shown)
  }
}
