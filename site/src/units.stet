// The units that the water is shown in. It's always worked out in mL a second.
import json { Json }
import ./water/rounding { Choice }

const ml_in_a_cup = 250
const seconds_in_a_minute = 60

pub table Unit | label: Str {
  ml           | "mL"
  cups         | "Cups"
}

pub Unit is Json

// How far a figure in cups a minute is above a rate in mL a second, in mL a minute.
pub spec fn gap(cups: Int, rate: Int) -> Int { 250 * cups - 60 * rate }

// A rate in mL a second, and its figure in cups a minute, which is less than one cup from it.
pub type Amount { pub readonly ml: Int, pub readonly cups: Int }
  claim -250 < gap(@cups, @ml) < 250

pub fn Amount.new(ml: Int, cups: Int) -> Amount {
  proved require -250 < gap(cups, ml) < 250

  Amount { ml, cups }
}

// A rate with the nearest whole cup.
pub fn Amount.nearest(ml: Int) -> Amount {
  claim result.ml == ml and result.is_nearest()

  Amount { ml, cups: cups_around(ml).nearest }
}

pub spec fn Amount.is_nearest(self) -> Bool { -125 < gap(@cups, @ml) < 125 }

pub spec fn Amount.counted_in(self, unit: Unit) -> Int {
  match unit {
    :ml => @ml
    :cups => @cups
  }
}

pub fn Amount.reversed(self) -> Amount { Amount { ml: -@ml, cups: -@cups } }

// The figures that a rate may have in cups.
pub fn cups_around(rate: Int) -> Choice {
  claim -125 < gap(result.nearest, rate) < 125 and -250 < gap(result.other, rate) < 250

  exact = rate * seconds_in_a_minute
  nearest = (exact + ml_in_a_cup / 2).floor_div(ml_in_a_cup)
  Choice { nearest, other: nearest + (exact - nearest * ml_in_a_cup).clamp(-1, 1) }
}

// The whole number that's shown, whichever way the water runs.
pub fn Unit.figure(self, amount: Amount) -> Int {
  claim if self == :ml {
    result == amount.ml.abs()
  } else {
    -250 < gap(result, amount.ml.abs()) < 250
  }

  match self {
    :ml => amount.ml.abs()
    :cups => amount.cups.abs()
  }
}

// The words that follow that number.
pub fn Unit.words(self, amount: Amount) -> Str {
  match self {
    :ml => "mL a second"
    :cups => if @figure(amount) == 1 { "cup a minute" } else { "cups a minute" }
  }
}

// The number with its words, as in "75 mL a second".
pub fn Unit.phrase(self, amount: Amount) -> Text { "{@figure(amount)} {@words(amount)}" }

// The same, except that water which is moving never reads as none.
pub fn Unit.phrase_or_trickle(self, amount: Amount) -> Text {
  if amount.ml != 0 and @figure(amount) == 0 { "less than a cup a minute" } else { @phrase(amount) }
}
