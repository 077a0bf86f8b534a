// Every wall that's kept, and which of them is open.
import ../pipes/drawing { Drawing }
import ./names { Name }

const most_cards = 30

// A drawing with its name, which is what's saved and what's sent.
pub data Wall { name: Name, drawing: Drawing }

// A wall that was started later has a higher id.
pub type Id = Int

// How far past the newest id the next one is. It's chosen at random, so that two tabs which start
// walls at the same moment give them different ids.
pub type Gap = Int where 1 <= it <= 1_000_000_000

pub type Card = wall(Wall) | unreadable

pub data Full {}

// What other tabs have added, changed and thrown away.
pub data News { changed: Map<Id, Card> = Map(), gone: Set<Id> = Set() }

pub type Shelf { pub readonly cards: Map<Id, Card>, pub readonly open: Id }
  // There's always a wall to draw on.
  claim @cards.get(@open) is some(:wall(_))
  // No name is so big that showing it would keep someone from the shelf, wherever it came from.
  claim every _, card in @cards {
    if card is :wall(kept) { kept.name.size <= 1000 }
  }

// Each card that was there is still there, exactly as it was.
spec fn keeps(before: Map<Id, Card>, after: Map<Id, Card>) -> Bool {
  every id, card in before { identical(after.get(id), some(card)) }
}

spec fn keeps_all_but(touched: Id, before: Map<Id, Card>, after: Map<Id, Card>) -> Bool {
  every id, card in before { id == touched or identical(after.get(id), some(card)) }
}

spec fn has_drawing(card: Card, drawing: Drawing) -> Bool {
  card is :wall(kept) and kept.drawing == drawing
}

// If the wall that's `wanted` isn't there, the newest readable one opens, or else a new empty one.
pub fn Shelf.new(take cards: Map<Id, Card>, wanted: Id?, gap: Gap) -> Shelf {
  claim keeps(cards, result.cards)
  claim if wanted is some(id) and cards.get(id) is some(:wall(_)) { result.open == id }

  open = if wanted is some(id) and cards.get(id) is some(:wall(_)) {
    id
  } else {
    move_on(edit cards, next_id(cards, gap))
  }

  Shelf { cards, open }
}

pub fn Shelf.wall(self, id: Id) -> read Wall? {
  if @cards.get(id) is some(:wall(found)) { found } else { none }
}

pub fn Shelf.open_wall(self) -> read Wall { @wall(@open) else panic("the open wall can be read") }

pub fn Shelf.newest_first(self) -> List<Id> {
  claim is_permutation(result, @cards.keys())
  claim every place in 1..result.size { result[place - 1] >= result[place] }

  @cards.keys().sorted().reversed()
}

pub fn Shelf.choose(edit self, id: Id) {
  claim identical(@cards, old @cards)
  claim @open == if @cards.get(id) is some(:wall(_)) { id } else { old @open }

  if @wall(id) is not none { @open = id }
}

pub fn Shelf.redraw(edit self, take drawing: Drawing) {
  claim @open == old @open and keeps_all_but(@open, old @cards, @cards)
  claim @open_wall().name == old @open_wall().name and identical(@open_wall().drawing, drawing)

  @cards[@open] = :wall(Wall { name: @open_wall().name, drawing })
}

pub fn Shelf.rename(edit self, id: Id, take name: Name) {
  claim @open == old @open and keeps_all_but(id, old @cards, @cards)
  claim if (old @cards).get(id) is some(:wall(was)) {
    @cards.get(id) is some(:wall(now)) and now.name == name and identical(now.drawing, was.drawing)
  } else {
    identical(@cards, old @cards)
  }

  drawing = (@wall(id) else return).drawing
  @cards[id] = :wall(Wall { name, drawing })
}

// Opens the newest wall that has exactly this drawing, or else adds one.
pub fn Shelf.start(edit self, name: Name?, drawing: Drawing, gap: Gap) {
  spec is_there = any _, card in old @cards { has_drawing(card, drawing) }
  claim keeps(old @cards, @cards)
  claim fails == (not is_there and old @cards.size >= most_cards)
  claim if fails { identical(self, old self) }
  claim if is_there {
    identical(@cards, old @cards)
      and has_drawing(@cards[@open], drawing)
      and every id, card in @cards { id <= @open or not has_drawing(card, drawing) }
  }

  claim if succeeds and not is_there { identical(@open_wall().drawing, drawing) }

  twins = @cards.keys().filter(id => @wall(id) is some(kept) and kept.drawing == drawing)
  if twins.max() is some(id) { @open = id } else { @add(name, drawing, gap) }
}

pub fn Shelf.add(edit self, name: Name?, drawing: Drawing, gap: Gap) {
  claim keeps(old @cards, @cards)
  claim fails == (old @cards.size >= most_cards)
  claim if fails {
    identical(self, old self)
  } else {
    @cards.size == old @cards.size + 1
      and identical(@open_wall().drawing, drawing)
      and every id, _ in old @cards { id < @open }
  }

  if @cards.size >= most_cards { fail Full {} }
  id = next_id(@cards, gap)
  @cards[id] = :wall(Wall { name: name else free_name(@cards), drawing })
  @open = id
}

pub fn Shelf.throw_away(edit self, id: Id, gap: Gap) {
  claim not @cards.has(id) and keeps_all_but(id, old @cards, @cards)
  claim if id == old @open {
    every other, card in @cards { other <= @open or card == :unreadable }
  } else {
    @open == old @open
  }

  spare = next_id(@cards, gap)
  @cards.swap_remove(id)
  if id == @open { @open = move_on(edit @cards, spare) }
}

pub fn Shelf.take_in(edit self, news: News, gap: Gap) {
  claim keeps(news.changed, @cards)
  claim every id, card in old @cards {
    news.gone.has(id) or news.changed.has(id) or identical(@cards.get(id), some(card))
  }

  var cards = @cards.filter((id, _) => not news.gone.has(id))
  for id, card in news.changed { cards[id] = card }
  self = Shelf(cards, @open, gap)
}

fn next_id(cards: Map<Id, Card>, gap: Gap) -> Id { max(cards.keys().max() else 0, 0) + gap }

// The newest readable wall. If there's none, it adds an empty one with the id `spare`.
fn move_on(edit cards: Map<Id, Card>, spare: Id) -> Id {
  if cards.keys().filter(id => cards[id] is :wall(_)).max() is some(newest) { return newest }
  cards[spare] = :wall(Wall { name: free_name(cards), drawing: Drawing {} })
  spare
}

fn free_name(cards: Map<Id, Card>) -> Name {
  var number = 1
  while cards.any((_, card) => card is :wall(kept) and kept.name == "Wall {number}") { number += 1 }
  "Wall {number}"
}
