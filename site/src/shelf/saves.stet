// Keeps the shelf in the browser. Each wall has a key of its own, so that saving one can't undo
// what another tab is doing to the rest, and damage to one spoils no other.
import json
import storage
import widgets/toasts
import ../pipes/drawing { Drawing }
import ../pipes/lettering
import ./save_format
import ./shelf { Card, Gap, Id, News, Shelf, Wall }

// Before there was a shelf, the page saved its one drawing under the first of these, and set aside
// what it couldn't read under the second.
const old_key = "drawing"
const set_aside_key = "drawing.unread"

// Two tabs that make their first visit together both give their wall this id, so there's only one.
const first_id = 1

// It's there once the first wall has been saved or thrown away.
const visited_key = "visited"

// The id of the open wall. A tab has its own, and the browser has the last that any tab opened.
const open_key = "open"

live old_save = storage.slot(old_key, Drawing {})

// Each card's text, as this tab last read it or saved it.
var seen = stored_texts()

// What still has to be saved, where none is a card to erase.
var pending = Map<Id, Text?>()
var failures = 0

fn key_of(id: Id) -> Text {
  match id {
    -2 => set_aside_key
    -1 => old_key
    else => "wall/{id}"
  }
}

fn id_of(key: Str) -> Id? {
  [-2, -1, key.strip_prefix("wall/")?.to_int() else 0].first_where(id => key_of(id) == key)
}

fn has_old_drawing() -> Bool {
  Storage.get(:local, old_key) is some(text) and json.try_decode<Drawing>(text) is not none
}

// An old save only has a card if it can't be read.
fn stored_texts() -> Map<Id, Text> {
  var texts = Map<Id, Text>()
  for key in Storage.keys(:local) {
    if key == old_key and has_old_drawing() { continue }
    id = id_of(key) else continue
    texts[id] = Storage.get(:local, key) else continue
  }

  texts
}

fn card_from(text: Str) -> Card {
  if save_format.read(text) is some(found) { :wall(found) } else { :unreadable }
}

pub fn random_gap() -> Gap { 1 + Random.below(1_000_000_000) }

// The shelf as the page finds it. It may have a new wall open, which isn't saved yet.
pub fn load() -> Shelf {
  var cards = Map.of_pairs(@seen.map((id, text) => (id, card_from(text))))
  if Storage.get(:local, visited_key) is none and not cards.has(first_id) {
    cards[first_id] = :wall(first_wall())
  }

  wanted = Storage.get(:session, open_key) else Storage.get(:local, open_key)
  Shelf(cards, wanted?.to_int(), random_gap())
}

fn first_wall() -> Wall {
  if Storage.get(:local, old_key) is not none {
    return Wall { name: "Wall 1", drawing: @old_save.value }
  }

  splash = lettering.write("Splash") catch _ { panic("these letters all exist") }
  Wall { name: "Splash", drawing: splash }
}

// What other tabs have done since this one last looked. It takes the place of anything that this
// tab has failed to save to those walls.
pub fn news() -> News {
  texts = stored_texts()
  var found = News { gone: Set.of(@seen.keys().filter(id => not texts.has(id))) }
  for id, text in texts {
    if @seen.get(id) != text { found.changed[id] = card_from(text) }
  }

  @seen = texts
  @pending.retain((id, _) => not found.gone.has(id) and not found.changed.has(id))
  found
}

// A reload isn't an opening, so it's only noted for its own tab. If these can't be saved, all
// that's lost is which wall a visit begins with.
pub fn note_open(id: Id, is_for_every_tab: Bool) {
  _ = Storage.set(:session, open_key, "{id}")
  if is_for_every_tab { _ = Storage.set(:local, open_key, "{id}") }
}

pub fn keep(shelf: Shelf, id: Id) {
  @pending[id] = save_format.write(shelf.wall(id) else return)
  save_pending()
}

pub fn keep_new_walls(shelf: Shelf) {
  for id, _ in shelf.cards {
    if not @seen.has(id) and not @pending.has(id) { keep(shelf, id) }
  }
}

pub fn erase(id: Id) {
  @pending[id] = none
  save_pending()

  // That may have made room for a wall that was tried before it.
  save_pending()
}

fn save_pending() {
  for id, text in copy @pending {
    if not Storage.set(:local, key_of(id), text) {
      @failures += 1
      continue
    }

    @pending.swap_remove(id)
    if text is some(saved) { @seen[id] = saved } else { @seen.swap_remove(id) }
    if id == first_id { end_first_visit() }
  }
}

fn end_first_visit() {
  if Storage.get(:local, visited_key) is not none { return }
  if has_old_drawing() { _ = Storage.set(:local, old_key, none) }
  _ = Storage.set(:local, visited_key, "true")
}

// There's only ever one of these notices, however many saves fail.
task report_failure {
  run while not @pending.is_empty()
  restart on @failures

  complaint = "Your changes couldn’t be saved. You can keep drawing, but a reload would lose them."
  if await toasts.show_with_button(complaint, "Try again", kind: :error) { save_pending() }
}
