// The units that the water is shown in. It's always worked out in mL a second.
import json { Json }

const ml_in_a_cup = 250
const seconds_in_a_minute = 60

pub table Unit | label: Str {
  ml           | "mL"
  cups         | "Cups"
}

pub Unit is Json

// How far a figure in cups a minute is above a rate in mL a second, in mL a minute.
spec fn gap(cups: Int, rate: Int) -> Int { 250 * cups - 60 * rate }

// The whole number that's shown for a rate.
pub fn Unit.figure(self, rate: Int) -> Int {
  claim if self == :ml { result == rate } else { -125 < gap(result, rate) < 125 }

  match self {
    :ml => rate
    :cups => (rate * seconds_in_a_minute + ml_in_a_cup / 2).floor_div(ml_in_a_cup)
  }
}

// The words that follow that number.
pub fn Unit.words(self, rate: Int) -> Str {
  match self {
    :ml => "mL a second"
    :cups => if @figure(rate) == 1 { "cup a minute" } else { "cups a minute" }
  }
}

pub fn Unit.amount(self, rate: Int) -> Text { "{@figure(rate)} {@words(rate)}" }

// The same, except that water which is moving never reads as none.
pub fn Unit.amount_or_trickle(self, rate: Int) -> Text {
  if rate > 0 and @figure(rate) == 0 { "less than a cup a minute" } else { @amount(rate) }
}
