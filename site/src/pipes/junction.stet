// The water that enters and leaves a junction. Where several strokes meet, all of their joins count
// as one junction, as they look like one.
import ./drawing { Place, Spot }
import ./fountain { Fountain }
import ./joins { Join }

// Each list is in falling order, and leaves out pipes whose water is still.
pub data Balance { entering: List<Int>, leaving: List<Int> }

pub fn balance(fountain: Fountain, join: Join) -> Balance {
  places = coupled_to(fountain.joins, join.end)
  var gains = List<Int>()
  if places.has(:outlet) { gains.push(fountain.supplied) }
  for run in fountain.runs {
    starts_here = places.has(:pipe(Spot { stroke: run.stroke, along: run.from }))
    ends_here = places.has(:pipe(Spot { stroke: run.stroke, along: run.to }))
    if starts_here != ends_here {
      gains.push(if ends_here { run.rate } else { -run.rate })
    }
  }

  for jet in fountain.jets {
    if places.has(:pipe(jet.spot)) { gains.push(-jet.rate) }
  }

  Balance {
    entering: gains.filter(gain => gain > 0).sorted().reversed(),
    leaving: gains.filter(gain => gain < 0).sorted().map(gain => -gain),
  }
}

fn coupled_to(all_joins: [Join], first: Place) -> Set<Place> {
  var places = Set.of([first])
  loop {
    join = all_joins.first_where(join => places.has(join.end) != places.has(:pipe(join.onto)))
      else return places
    places.add(join.end)
    places.add(:pipe(join.onto))
  }
}
