// What the page saved before it had a shelf. On a browser's first visit, its old drawing becomes
// the first wall, or Splash does if it has none. An old save that can't be read is left where it
// is, and has a card until that's thrown away.
import json
import storage
import ../pipes/drawing { Drawing }
import ../pipes/lettering
import ./shelf { Card, Id, Wall }

const drawing_key = "drawing"

// The old page kept one drawing, and set aside any that it couldn't read. No wall is given a
// negative id, so their cards come last on the shelf.
table OldSave | key: Str         | card_id: Id {
  drawing     | drawing_key      | -1
  set_aside   | "drawing.unread" | -2
}

// Two tabs that make their first visit together both give their wall this id, so there's only one.
const first_id = 1

// It's there once the first wall has been saved or thrown away.
const visited_key = "visited"

// It's empty if the old drawing can't be read.
live old_drawing = storage.slot(drawing_key, Drawing {})

fn is_first_visit() -> Bool { Storage.get(:local, visited_key) is none }

fn has_readable_drawing() -> Bool {
  Storage.get(:local, drawing_key) is some(text) and json.try_decode<Drawing>(text) is not none
}

pub fn add_first_wall(edit cards: Map<Id, Card>) {
  if not is_first_visit() or cards.has(first_id) { return }
  cards[first_id] = :wall(
    if Storage.get(:local, drawing_key) is none {
      splash()
    } else {
      Wall { name: "Wall 1", drawing: @old_drawing.value }
    }
  )
}

fn splash() -> Wall {
  drawing = lettering.write("Splash") catch _ { panic("these letters all exist") }
  Wall { name: "Splash", drawing }
}

// The old drawing is only erased once its wall has been saved or thrown away, so that it isn't lost
// if there's no room for that.
pub fn note_written(id: Id) {
  if id != first_id or not is_first_visit() { return }
  if has_readable_drawing() { _ = Storage.set(:local, drawing_key, none) }
  _ = Storage.set(:local, visited_key, "true")
}

// The text of each old save that has a card.
pub fn card_texts() -> Map<Id, Text> {
  var texts = Map<Id, Text>()
  for save in OldSave.all {
    if save == :drawing and has_readable_drawing() { continue }
    texts[save.card_id] = Storage.get(:local, save.key) else continue
  }

  texts
}

// It's none unless this is an old save's card.
pub fn key_of(id: Id) -> Str? { OldSave.all.first_where(save => save.card_id == id)?.key }
