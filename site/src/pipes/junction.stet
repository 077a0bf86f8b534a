// The water that enters and leaves a junction. Where several strokes meet, all of their joins count
// as one junction, as they look like one.
import ../units { Amount, Unit }
import ./drawing { Spot }
import ./fountain { Fountain }
import ./joins { Join, coupled_to }

// Each list leaves out pipes whose water is still.
pub type Balance { pub readonly entering: List<Amount>, pub readonly leaving: List<Amount> }
  claim @entering.all(amount => amount.ml > 0) and @leaving.all(amount => amount.ml > 0)

spec fn Balance.gained(self, unit: Unit) -> Int {
  @entering.sum(amount => amount.counted_in(unit)) - @leaving.sum(amount => amount.counted_in(unit))
}

pub fn balance(fountain: Fountain, join: Join) -> Balance {
  claim every unit: Unit { result.gained(unit) == 0 }

  places = coupled_to(fountain.joins, join.end)
  var found = Balance { entering: [], leaving: [] }
  if places.has(:outlet) { found.add(fountain.supplied) }
  spec fed = found
  for at, run in fountain.runs {
    invariant every unit: Unit {
      found.gained(unit)
        == fed.gained(unit) + fountain.runs[..at].sum(done => done.brought_to(places, unit))
    }

    starts_here = places.has(:pipe(Spot { stroke: run.stroke, along: run.from }))
    ends_here = places.has(:pipe(Spot { stroke: run.stroke, along: run.to }))
    if starts_here != ends_here {
      found.add(if ends_here { run.amount } else { run.amount.reversed() })
    }
  }

  spec piped = found
  for at, jet in fountain.jets {
    invariant every unit: Unit {
      found.gained(unit)
        == piped.gained(unit) - fountain.jets[..at].sum(done => done.taken_from(places, unit))
    }

    if places.has(:pipe(jet.spot)) { found.add(jet.amount.reversed()) }
  }

  // The places split no join, so the Fountain's claim about groups applies to them.
  found
}

fn Balance.add(edit self, gain: Amount) {
  claim every unit: Unit { @gained(unit) == old @gained(unit) + gain.counted_in(unit) }

  if gain.ml > 0 { @entering.push(gain) }
  if gain.ml < 0 { @leaving.push(gain.reversed()) }
}
