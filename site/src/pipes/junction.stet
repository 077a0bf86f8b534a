// The water that enters and leaves a junction. Where several strokes meet, all of their joins count
// as one junction, as they look like one.
import ./drawing { Place, Spot }
import ./fountain { Fountain }
import ./joins { Join, splits_no_join }

// Each list is in falling order, and leaves out pipes whose water is still.
pub data Balance { entering: List<Int>, leaving: List<Int> }

pub fn balance(fountain: Fountain, join: Join) -> Balance {
  claim result.entering.sum() == result.leaving.sum()
  claim result.entering.all(rate => rate > 0) and result.leaving.all(rate => rate > 0)

  places = coupled_to(fountain.joins, join.end)
  var gains = List<Int>()
  if places.has(:outlet) { gains.push(fountain.supplied) }
  spec fed = gains.sum()
  for at, run in fountain.runs {
    invariant gains.sum() == fed + fountain.runs[..at].sum(done => done.brought_to(places))

    starts_here = places.has(:pipe(Spot { stroke: run.stroke, along: run.from }))
    ends_here = places.has(:pipe(Spot { stroke: run.stroke, along: run.to }))
    if starts_here != ends_here {
      gains.push(if ends_here { run.rate } else { -run.rate })
    }
  }

  spec piped = gains.sum()
  for at, jet in fountain.jets {
    invariant gains.sum() == piped - fountain.jets[..at].sum(done => done.taken_from(places))

    if places.has(:pipe(jet.spot)) { gains.push(-jet.rate) }
  }

  // The places split no join, so the Fountain's claim about groups applies to them.
  prove gains.sum() == 0
  sorted_by_sign(gains)
}

fn sorted_by_sign(gains: [Int]) -> Balance {
  claim result.entering.sum() - result.leaving.sum() == gains.sum()
  claim result.entering.all(rate => rate > 0) and result.leaving.all(rate => rate > 0)

  var entering = List<Int>(), leaving = List<Int>()
  for gain in gains {
    if gain > 0 { entering.push(gain) }
    if gain < 0 { leaving.push(-gain) }
  }

  Balance { entering: entering.sorted_by(rate => -rate), leaving: leaving.sorted_by(rate => -rate) }
}

fn coupled_to(all_joins: [Join], first: Place) -> Set<Place> {
  claim result.has(first) and splits_no_join(all_joins, result)

  var places = Set.of([first])
  while all_joins.any(join => places.has(join.end) != places.has(:pipe(join.onto))) {
    for join in all_joins {
      if places.has(join.end) { places.add(:pipe(join.onto)) }
      if places.has(:pipe(join.onto)) { places.add(join.end) }
    }
  }

  places
}
