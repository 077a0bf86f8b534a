// The water that enters and leaves a junction. Where several strokes meet, all of their joins count
// as one junction, as they look like one.
import ../units { Amount }
import ./drawing { Spot }
import ./fountain { Fountain }
import ./joins { Join, coupled_to }

// Each list leaves out pipes whose water is still.
pub type Balance { pub readonly entering: List<Amount>, pub readonly leaving: List<Amount> }
  claim @entering.all(amount => amount.ml > 0) and @leaving.all(amount => amount.ml > 0)

spec fn Balance.ml_gained(self) -> Int {
  @entering.sum(amount => amount.ml) - @leaving.sum(amount => amount.ml)
}

spec fn Balance.cups_gained(self) -> Int {
  @entering.sum(amount => amount.cups) - @leaving.sum(amount => amount.cups)
}

pub fn balance(fountain: Fountain, join: Join) -> Balance {
  claim result.ml_gained() == 0 and result.cups_gained() == 0

  places = coupled_to(fountain.joins, join.end)
  amounts = fountain.amounts
  var found = Balance { entering: [], leaving: [] }
  if places.has(:outlet) { found.add(amounts.supplied) }
  spec fed = found
  for at, run in fountain.runs {
    invariant found.ml_gained()
      == fed.ml_gained() + fountain.runs[..at].sum(done => done.brought_to(places))
    invariant found.cups_gained() == fed.cups_gained() + amounts.piped(fountain.runs, places, at)

    starts_here = places.has(:pipe(Spot { stroke: run.stroke, along: run.from }))
    ends_here = places.has(:pipe(Spot { stroke: run.stroke, along: run.to }))
    if starts_here != ends_here {
      found.add(if ends_here { amounts.runs[at] } else { amounts.runs[at].reversed() })
    }
  }

  spec piped = found
  for at, jet in fountain.jets {
    invariant found.ml_gained()
      == piped.ml_gained() - fountain.jets[..at].sum(done => done.taken_from(places))
    invariant found.cups_gained()
      == piped.cups_gained() - amounts.spouted(fountain.jets, places, at)

    if places.has(:pipe(jet.spot)) { found.add(amounts.jets[at].reversed()) }
  }

  // The places split no join, so the Fountain's claims about groups apply to them.
  found
}

fn Balance.add(edit self, gain: Amount) {
  claim @ml_gained() == old @ml_gained() + gain.ml
  claim @cups_gained() == old @cups_gained() + gain.cups

  if gain.ml > 0 { @entering.push(gain) }
  if gain.ml < 0 { @leaving.push(gain.reversed()) }
}
