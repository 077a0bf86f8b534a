// Keeps the shelf in the browser. Each wall has a key of its own, so that saving one can't undo
// what another tab is doing to the rest, and damage to one spoils no other.
import widgets/toasts
import ./old_saves
import ./save_format
import ./shelf { Card, Gap, Id, News, Shelf }

const wall_prefix = "wall/"

// The id of the open wall. A tab has its own, and the browser has the last that any tab opened.
const open_key = "open"

// Each card's text, as this tab last read it or saved it.
var seen = stored_texts()

// What still has to be saved, where none is a card to erase.
var pending = Map<Id, Text?>()
var failures = 0

fn key_of(id: Id) -> Text { old_saves.key_of(id) else "{wall_prefix}{id}" }

// A key such as "wall/007" is no card's, since that id is saved under another.
fn id_of(key: Str) -> Id? {
  id = try (try key.strip_prefix(wall_prefix)).to_int()
  if key_of(id) == key { id } else { none }
}

fn stored_texts() -> Map<Id, Text> {
  var texts = old_saves.card_texts()
  for key in Storage.keys(:local) {
    id = id_of(key) else continue
    texts[id] = Storage.get(:local, key) else continue
  }

  texts
}

fn card_from(text: Str) -> Card {
  if save_format.read(text) is some(found) { :wall(found) } else { :unreadable }
}

pub fn random_gap() -> Gap { 1 + Random.below(1_000_000_000) }

// The shelf as the page finds it. It may have a new wall open, which isn't saved yet.
pub fn load() -> Shelf {
  var cards = Map.of_pairs(@seen.map((id, text) => (id, card_from(text))))
  old_saves.add_first_wall(edit cards)
  wanted = Storage.get(:session, open_key) else Storage.get(:local, open_key)
  Shelf(cards, wanted?.to_int(), random_gap())
}

// What other tabs have done since this one last looked. It takes the place of anything that this
// tab has failed to save to those walls.
pub fn news() -> News {
  texts = stored_texts()
  var found = News { gone: Set.of(@seen.keys().filter(id => not texts.has(id))) }
  for id, text in texts {
    if @seen.get(id) != text { found.changed[id] = card_from(text) }
  }

  @seen = texts
  @pending.retain((id, _) => not found.gone.has(id) and not found.changed.has(id))
  found
}

// A reload isn't an opening, so it's only noted for its own tab. If these can't be saved, all
// that's lost is which wall a visit begins with.
pub fn note_open(id: Id, is_for_every_tab: Bool) {
  _ = Storage.set(:session, open_key, "{id}")
  if is_for_every_tab { _ = Storage.set(:local, open_key, "{id}") }
}

pub fn keep(shelf: Shelf, id: Id) {
  @pending[id] = save_format.write(shelf.wall(id) else return)
  save_pending()
}

pub fn keep_new_walls(shelf: Shelf) {
  for id, _ in shelf.cards {
    if not @seen.has(id) and not @pending.has(id) { keep(shelf, id) }
  }
}

pub fn erase(id: Id) {
  @pending[id] = none
  save_pending()

  // That may have made room for a wall that was tried before it.
  save_pending()
}

fn save_pending() {
  for id, text in copy @pending {
    if not Storage.set(:local, key_of(id), text) {
      @failures += 1
      continue
    }

    @pending.swap_remove(id)
    if text is some(saved) { @seen[id] = saved } else { @seen.swap_remove(id) }
    old_saves.note_written(id)
  }
}

// There's only ever one of these notices, however many saves fail.
task report_failure {
  run while not @pending.is_empty()
  restart on @failures

  complaint = "Your changes couldn’t be saved. You can keep drawing, but a reload would lose them."
  if await toasts.show_with_button(complaint, "Try again", kind: :error) { save_pending() }
}
