// A stroke that ends on a pipe joins it, and nothing else makes a join. It doesn't matter which of
// the two was drawn first.
import ./drawing { Drawing, Place, Spot }

// An end is on a pipe if it's closer than this to the pipe's middle line.
pub const touch = 15.0

// An end always touches the pipe just behind it, so this much of its own stroke doesn't count.
pub const neck = 40

pub data Join { end: Place, onto: Spot }

pub fn Join.is_on(self, stroke: Size) -> Bool {
  @onto.stroke == stroke or (@end is :pipe(end) and end.stroke == stroke)
}

// The hydrant's outlet is an end too, so it feeds any pipe that touches it.
pub spec fn is_end(drawing: Drawing, place: Place) -> Bool {
  match place {
    :main => false
    :outlet => true
    :pipe(spot) => drawing.strokes.get(spot.stroke) is some(stroke)
      and (spot.along == 0 or spot.along == stroke.line.length())
  }
}

// Where an end touches the stroke with this number, which is once on each pass that it makes.
pub fn landings(drawing: Drawing, end: Place, number: Size) -> List<Int> {
  // An end lands on the pipe and not past it, and never on its own neck.
  claim if is_end(drawing, end) {
    every along in result {
      drawing.strokes[number].line.has(along)
        and if end is :pipe(spot) and spot.stroke == number { (along - spot.along).abs() >= neck }
    }
  }

  line = drawing.strokes[number].line
  point = drawing.point_of(end)
  passes = match end {
    :pipe(spot) if spot.stroke == number and spot.along == 0 => line.passes(point, touch, low: neck)
    :pipe(spot) if spot.stroke == number => line.passes(point, touch, high: spot.along - neck)
    else => line.passes(point, touch)
  }

  passes.map(pass => pass.along)
}

pub spec fn ends_on(drawing: Drawing, end: Place, onto: Spot) -> Bool {
  is_end(drawing, end)
    and onto.stroke < drawing.strokes.size
    and landings(drawing, end, onto.stroke).has(onto.along)
}

pub spec fn are_joins_of(drawing: Drawing, all_joins: [Join]) -> Bool {
  every join: Join { all_joins.has(join) == ends_on(drawing, join.end, join.onto) }
}

// A group that has one side of a join has the other too, as a junction does.
pub spec fn splits_no_join(all_joins: [Join], group: Set<Place>) -> Bool {
  every join in all_joins { group.has(join.end) == group.has(:pipe(join.onto)) }
}

pub fn find(drawing: Drawing) -> List<Join> {
  claim are_joins_of(drawing, result)

  var joins = List<Join>()
  all_ends = ends(drawing)
  for at, end in all_ends {
    invariant every join: Join {
      joins.has(join) == (all_ends[..at].has(join.end) and ends_on(drawing, join.end, join.onto))
    }

    joins.append(joins_of(drawing, end))
  }

  joins
}

fn joins_of(drawing: Drawing, end: Place) -> List<Join> {
  proved require is_end(drawing, end)
  claim every join: Join {
    result.has(join) == (join.end == end and ends_on(drawing, end, join.onto))
  }

  var joins = List<Join>()
  for stroke in 0..drawing.strokes.size {
    joins.append(landings(drawing, end, stroke)
      .map(along => Join { end, onto: Spot { stroke, along } }))
  }

  joins
}

pub fn ends(drawing: Drawing) -> List<Place> {
  claim every place: Place { result.has(place) == is_end(drawing, place) }

  var found: List<Place> = [:outlet]
  for number, stroke in drawing.strokes {
    found.push(:pipe(Spot { stroke: number, along: 0 }))
    found.push(:pipe(Spot { stroke: number, along: stroke.line.length() }))
  }

  found
}

// A place and all that joins tie to it, which make one junction.
pub fn coupled_to(all_joins: [Join], first: Place) -> Set<Place> {
  claim result.has(first) and splits_no_join(all_joins, result)
  claim every group: Set<Place> {
    if splits_no_join(all_joins, group) {
      every place in result { group.has(place) == group.has(first) }
    }
  }

  var places = Set.of([first])
  while all_joins.any(join => places.has(join.end) != places.has(:pipe(join.onto))) {
    for join in all_joins {
      if places.has(join.end) { places.add(:pipe(join.onto)) }
      if places.has(:pipe(join.onto)) { places.add(join.end) }
    }
  }

  places
}

// The positions on a stroke that have a tee.
pub fn junctions_on(all_joins: [Join], number: Size) -> List<Int> {
  var found = Set<Int>()
  for join in all_joins {
    if join.onto.stroke == number { found.add(join.onto.along) }
    if join.end is :pipe(end) and end.stroke == number { found.add(end.along) }
  }

  found.keys()
}
