// The units that the water is shown in. It's always worked out in mL a second.
import json { Json }
import ./pipes/junction { Balance }

const ml_in_a_cup = 250
const seconds_in_a_minute = 60

pub table Unit | label: Str {
  ml           | "mL"
  cups         | "Cups"
}

pub Unit is Json

// How far a figure in cups a minute is above a rate in mL a second, in mL a minute.
spec fn gap(cups: Int, rate: Int) -> Int { 250 * cups - 60 * rate }

// The whole number that's shown for a rate.
pub fn Unit.figure(self, rate: Int) -> Int {
  claim if self == :ml { result == rate } else { -125 < gap(result, rate) < 125 }

  match self {
    :ml => rate
    :cups => (rate * seconds_in_a_minute + ml_in_a_cup / 2).floor_div(ml_in_a_cup)
  }
}

// The words that follow that number.
pub fn Unit.words(self, rate: Int) -> Str {
  match self {
    :ml => "mL a second"
    :cups => if @figure(rate) == 1 { "cup a minute" } else { "cups a minute" }
  }
}

pub fn Unit.amount(self, rate: Int) -> Text { "{@figure(rate)} {@words(rate)}" }

// The same, except that water which is moving never reads as none.
pub fn Unit.amount_or_trickle(self, rate: Int) -> Text {
  if rate > 0 and @figure(rate) == 0 { "less than a cup a minute" } else { @amount(rate) }
}

// Each rate has its figure, which is less than one cup from it.
spec fn are_within_a_cup(figures: [Int], rates: [Int]) -> Bool {
  figures.size == rates.size
    and every at in 0..rates.size { -250 < gap(figures[at], rates[at]) < 250 }
}

// The figures for a junction's sum. Rounding each one by itself could make or lose water, as when
// 72 in and 36 + 36 out come to 17 in and 9 + 9 out.
pub fn Unit.figures(self, rates: Balance) -> Balance {
  proved require rates.entering.sum() == rates.leaving.sum()
  claim result.entering.sum() == result.leaving.sum()
  claim if self == :ml {
    result == rates
  } else {
    are_within_a_cup(result.entering, rates.entering)
      and are_within_a_cup(result.leaving, rates.leaving)
  }

  // No figure is rounded the other way without need.
  spec plain_in = rates.entering.map(rate => @figure(rate))
  spec plain_out = rates.leaving.map(rate => @figure(rate))
  claim if plain_in.sum() == plain_out.sum() {
    result.entering == plain_in and result.leaving == plain_out
  }

  if self == :ml { return rates }
  cups_in = nearest_cups(rates.entering).sum()
  cups_out = nearest_cups(rates.leaving).sum()

  // Any total from the one to the other changes equally few figures, so this takes the truest.
  total = @figure(rates.entering.sum()).clamp(min(cups_in, cups_out), max(cups_in, cups_out))
  Balance {
    entering: cups_adding_up_to(total, rates.entering),
    leaving: cups_adding_up_to(total, rates.leaving),
  }
}

fn nearest_cups(rates: [Int]) -> List<Int> { rates.map(rate => Unit.cups.figure(rate)) }

// Getting from some figures to a total doesn't take their sum a whole cup past the exact one.
spec fn is_in_reach(total: Int, figures: [Int], rates: [Int]) -> Bool {
  (total <= figures.sum() or gap(total, rates.sum()) < 250)
    and (total >= figures.sum() or gap(total, rates.sum()) > -250)
}

fn cups_adding_up_to(total: Int, rates: [Int]) -> List<Int> {
  proved require is_in_reach(total, nearest_cups(rates), rates)
  claim result.sum() == total and are_within_a_cup(result, rates)
  claim if total == nearest_cups(rates).sum() { result == nearest_cups(rates) }

  var figures = nearest_cups(rates)
  while figures.sum() != total {
    invariant are_within_a_cup(figures, rates) and is_in_reach(total, figures, rates)

    step = if figures.sum() < total { 1 } else { -1 }
    proof gaps_add_up(figures, rates, step)
    figures[furthest_behind(figures, rates, step)] += step
  }

  figures
}

// If a sum is behind, then so is one of its figures.
proof fn gaps_add_up(figures: [Int], rates: [Int], step: Int) {
  require figures.size == rates.size and (step == 1 or step == -1)
  claim if step * gap(figures.sum(), rates.sum()) < 0 {
    any at in 0..rates.size { step * gap(figures[at], rates[at]) < 0 }
  }

  if rates.size > 0 {
    gaps_add_up(figures[..rates.size - 1], rates[..rates.size - 1], step)
  }
}

// Which figure has the most need of a step up or down. Of several, the first goes up and the last
// goes down, so that they stay in falling order.
fn furthest_behind(figures: [Int], rates: [Int], step: Int) -> Int {
  proved require figures.size == rates.size and (step == 1 or step == -1)
  claim 0 <= result < rates.size and every at in 0..rates.size {
    step * gap(figures[result], rates[result]) <= step * gap(figures[at], rates[at])
  }

  List.filled_by(rates.size, at => at).min_by(at => {
    (step * (figures[at] * ml_in_a_cup - rates[at] * seconds_in_a_minute), step * at)
  }) else panic("a side with no pipes already adds up")
}
