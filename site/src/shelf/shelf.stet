// Every wall that's kept, and which of them is open.
import ../pipes/drawing { Drawing }
import ./wall { Name, Wall }

const most_cards = 30

// A wall that was started later has a higher id.
pub type Id = Int

// How far past the newest id the next one is. It's chosen at random, so that two tabs which start
// walls at the same moment give them different ids.
pub type Gap = Int where 1 <= it <= 1_000_000_000

pub type Card = wall(Wall) | unreadable

pub data Full {}

// What other tabs have added, changed and thrown away.
pub data News { changed: Map<Id, Card> = Map(), gone: Set<Id> = Set() }

pub type Shelf { pub readonly cards: Map<Id, Card>, pub readonly open: Id }
  // There's always a wall to draw on.
  claim @cards.get(@open) is some(:wall(_))

// If the wall that's `wanted` isn't there, the newest readable one opens, or else a new empty one.
pub fn Shelf.new(take cards: Map<Id, Card>, wanted: Id?, gap: Gap) -> Shelf {
  open = if wanted is some(id) and cards.get(id) is some(:wall(_)) {
    id
  } else {
    move_on(edit cards, next_id(cards, gap))
  }

  Shelf { cards, open }
}

pub fn Shelf.wall(self, id: Id) -> read Wall? {
  if @cards.get(id) is some(:wall(found)) { found } else { none }
}

pub fn Shelf.open_wall(self) -> read Wall { @wall(@open) else panic("the open wall can be read") }

pub fn Shelf.newest_first(self) -> List<Id> { @cards.keys().sorted().reversed() }

pub fn Shelf.choose(edit self, id: Id) {
  if @wall(id) is not none { @open = id }
}

pub fn Shelf.redraw(edit self, take drawing: Drawing) {
  @cards[@open] = :wall(Wall { name: @open_wall().name, drawing })
}

pub fn Shelf.rename(edit self, id: Id, take name: Name) {
  drawing = (@wall(id) else return).drawing
  @cards[id] = :wall(Wall { name, drawing })
}

// Opens the newest wall that has exactly this drawing, or else adds one.
pub fn Shelf.start(edit self, name: Name?, drawing: Drawing, gap: Gap) {
  twins = @cards.keys().filter(id => @wall(id) is some(kept) and kept.drawing == drawing)
  if twins.max() is some(id) { @open = id } else { @add(name, drawing, gap) }
}

pub fn Shelf.add(edit self, name: Name?, drawing: Drawing, gap: Gap) {
  if @cards.size >= most_cards { fail Full {} }
  id = next_id(@cards, gap)
  @cards[id] = :wall(Wall { name: name else free_name(@cards), drawing })
  @open = id
}

pub fn Shelf.throw_away(edit self, id: Id, gap: Gap) {
  spare = next_id(@cards, gap)
  @cards.swap_remove(id)
  if id == @open { @open = move_on(edit @cards, spare) }
}

pub fn Shelf.take_in(edit self, news: News, gap: Gap) {
  var cards = @cards.filter((id, _) => not news.gone.has(id))
  for id, card in news.changed { cards[id] = card }
  self = Shelf(cards, @open, gap)
}

fn next_id(cards: Map<Id, Card>, gap: Gap) -> Id { max(cards.keys().max() else 0, 0) + gap }

// The newest readable wall. If there's none, it adds an empty one with the id `spare`.
fn move_on(edit cards: Map<Id, Card>, spare: Id) -> Id {
  if cards.keys().filter(id => cards[id] is :wall(_)).max() is some(newest) { return newest }
  cards[spare] = :wall(Wall { name: free_name(cards), drawing: Drawing {} })
  spare
}

fn free_name(cards: Map<Id, Card>) -> Name {
  var number = 1
  while cards.any((_, card) => card is :wall(kept) and kept.name == "Wall {number}") { number += 1 }
  "Wall {number}"
}
