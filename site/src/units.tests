test "a rate comes to the nearest whole cup, and just one of them is a cup" {
  expect [0, 2, 3, 6, 7, 75, 333, 364].map(rate => Unit.cups.amount(rate)) == [
    "0 cups a minute", "0 cups a minute", "1 cup a minute", "1 cup a minute", "2 cups a minute",
    "18 cups a minute", "80 cups a minute", "87 cups a minute",
  ]
}

test "only water that's moving is less than a cup" {
  expect [0, 1, 2, 3].map(rate => Unit.cups.amount_or_trickle(rate))
    == ["0 cups a minute", "less than a cup a minute", "less than a cup a minute", "1 cup a minute"]
}

test "a rate in mL is shown as it is" {
  rate = each(0, 1, 2, 75, 1999)
  expect Unit.ml.amount_or_trickle(rate) == "{rate} mL a second"
}

fn in_cups(entering: [Int], leaving: [Int]) -> (List<Int>, List<Int>) {
  if entering.sum() != leaving.sum() { panic("a junction balances") }
  shown = Unit.cups.figures(Balance { entering, leaving })
  (shown.entering, shown.leaving)
}

test "a junction gives the nearest cups when they add up" {
  expect in_cups([], []) == ([], [])
  expect in_cups([364], [333, 31]) == ([87], [80, 7])
  expect in_cups([2], [1, 1]) == ([0], [0, 0])

  // Each is 8.64 cups, though 17.28 pass in all.
  expect in_cups([36, 36], [36, 36]) == ([9, 9], [9, 9])
}

test "otherwise the figures that are closest to half a cup go the other way" {
  expect in_cups([72], [36, 36]) == ([17], [9, 8])
  expect in_cups([36, 36], [72]) == ([9, 8], [17])
  expect in_cups([62], [31, 31]) == ([15], [8, 7])

  // These are 9.6 and 8.88 cups, and then 9.36 and 7.44.
  expect in_cups([77], [40, 37]) == ([18], [9, 9])
  expect in_cups([70], [39, 31]) == ([17], [9, 8])
  expect in_cups([12], [2; 6]) == ([3], [1, 1, 1, 0, 0, 0])
}

// The water that passes through, cut into one piece for each pipe.
fn pieces(whole: Int, cuts: [u8]) -> List<Int> {
  ends = ([0, whole] + cuts.map(cut => Int(cut) * whole / 255)).sorted()
  List
    .filled_by(ends.size - 1, at => ends[at + 1] - ends[at])
    .filter(rate => rate > 0)
    .sorted_by(rate => -rate)
}

fn exact(rate: Int) -> F64 { F64(rate) * 0.24 }
fn rounded(rate: Int) -> Int { exact(rate).round().to_int_clamped() }

test "any junction adds up in cups, with as few figures changed as it takes" (
  whole: u16,
  cuts_in: List<u8>,
  cuts_out: List<u8>,
) {
  (entering, leaving) = (pieces(whole % 2000, cuts_in), pieces(whole % 2000, cuts_out))
  (cups_in, cups_out) = in_cups(entering, leaving)
  expect cups_in.sum() == cups_out.sum()

  var changed = 0
  for (rates, figures) in [(entering, cups_in), (leaving, cups_out)] {
    expect figures.size == rates.size and figures == figures.sorted().reversed()
    for at, rate in rates {
      expect figures[at] >= 0 and (F64(figures[at]) - exact(rate)).abs() < 0.99
      if figures[at] != rounded(rate) { changed += 1 }
    }

    if rates is [alone] { expect figures == [rounded(alone)] }
  }

  expect changed == (entering.sum(rounded) - leaving.sum(rounded)).abs()
}
