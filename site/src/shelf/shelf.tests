import ../pipes/shapes { drawing_of, stroke }

// There are few drawings and names, so that they often repeat.
type Few = Int where 0 <= it < 4
type Label = whale | wall_1 | wall_2

fn sketch(number: Int) -> Drawing {
  drawing_of(if number == 0 { [] } else { [stroke([(132, 612), (200 + number, 612)])] })
}

table name_of(label: Label) -> Name {
  :whale  => "Whale"
  :wall_1 => "Wall 1"
  :wall_2 => "Wall 2"
}

// A card is picked by its place on the shelf.
type Step =
  | start(Label?, Few)
  | duplicate(place: Few)
  | choose(place: Few)
  | redraw(Few)
  | rename(place: Few, Label)
  | throw_away(place: Few)

// A plain model of the shelf: a list, newest first, where none is a card that can't be read.
data Model { row: List<Wall?>, open: Int = 0 }

fn Model.add(edit self, name: Name?, drawing: Drawing) {
  free = List
      .filled_by(40, index => "Wall {index + 1}")
      .first_where(numbered => @row.all(kept => kept?.name != numbered))
    else panic("one is free")
  @row.insert(0, Wall { name: name else free, drawing })
  @open = 0
}

fn Model.move_on(edit self) {
  if @row.find_where(kept => kept is not none) is some(place) {
    @open = place
  } else {
    @add(none, Drawing {})
  }
}

// Returns false if the shelf is too full.
fn Model.take_step(edit self, step: Step) -> Bool {
  match step {
    :start(label, number) => if @row.find_where(kept => kept?.drawing == sketch(number))
        is some(place) {
      @open = place
    } else {
      if @row.size >= 30 { return false }
      @add(label.map(name_of), sketch(number))
    }
    :duplicate(place) => if @row.get(place) is some(some(original)) {
      if @row.size >= 30 { return false }
      @add(none, copy original.drawing)
    }
    :choose(place) => if @row.get(place) is some(some(_)) { @open = place }
    :redraw(number) => if edit @row[@open] is some(kept) { kept.drawing = sketch(number) }
    :rename(place, label) => if edit @row.get(place) is some(some(kept)) {
      kept.name = name_of(label)
    }
    :throw_away(place) => if place < @row.size {
      _ = @row.remove(place)
      if place == @open { @move_on() } else if place < @open { @open -= 1 }
    }
  }

  true
}

fn take_step(edit shelf: Shelf, step: Step, gap: Gap) {
  ids = shelf.newest_first()
  match step {
    :start(label, number) => shelf.start(label.map(name_of), sketch(number), gap)
    :duplicate(place) => if shelf.wall(ids.get(place) else return) is some(original) {
      shelf.add(none, copy original.drawing, gap)
    }
    :choose(place) => shelf.choose(ids.get(place) else return)
    :redraw(number) => shelf.redraw(sketch(number))
    :rename(place, label) => shelf.rename(ids.get(place) else return, name_of(label))
    :throw_away(place) => shelf.throw_away(ids.get(place) else return, gap)
  }
}

test "a shelf agrees with a plain list, however many of its cards can't be read" (
  steps: List<(Step, Gap)>,
) {
  damaged = each(0, 1, 27, 30)
  var shelf = Shelf(Map.of_pairs(List.filled_by(damaged, id => (id, Card.unreadable))), none, 1)
  var model = Model { row: List.filled(damaged, none) }
  model.move_on()
  for (step, gap) in steps {
    var had_room = true
    take_step(edit shelf, step, gap) catch Full(_) { had_room = false }
    expect had_room == model.take_step(step)
    expect shelf.newest_first().map(id => copy shelf.wall(id)) == model.row
    expect shelf.newest_first()[model.open] == shelf.open
  }
}

test "the thirtieth wall fits, and then only a drawing that's already there opens" {
  var shelf = Shelf(Map(), none, 1)
  for number in 1..30 { shelf.start(none, sketch(number), 1) }
  expect shelf.cards.size == 30 and shelf.open_wall().name == "Wall 30"
  expect shelf.start(none, sketch(30), 1) fails Full {}
  expect shelf.add(none, sketch(7), 1) fails Full {}
  shelf.start("Whale", sketch(7), 1)
  expect shelf.cards.size == 30 and shelf.open_wall().name == "Wall 8"
}
