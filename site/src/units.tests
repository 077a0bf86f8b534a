test "a rate comes to the nearest whole cup, and just one of them is a cup" {
  expect [0, 2, 3, 6, 7, 75, 333, 364].map(rate => Unit.cups.phrase(Amount.nearest(rate))) == [
    "0 cups a minute", "0 cups a minute", "1 cup a minute", "1 cup a minute", "2 cups a minute",
    "18 cups a minute", "80 cups a minute", "87 cups a minute",
  ]
}

test "a rate may be rounded the other way, unless it's a whole number of cups" {
  expect [35, 36, -36, 75, 0].map(rate => (cups_around(rate).nearest, cups_around(rate).other))
    == [(8, 9), (9, 8), (-9, -8), (18, 18), (0, 0)]
}

test "only water that's moving is less than a cup" {
  expect [0, 1, 2, 3].map(rate => Unit.cups.phrase_or_trickle(Amount.nearest(rate)))
    == ["0 cups a minute", "less than a cup a minute", "less than a cup a minute", "1 cup a minute"]
}

test "the words go by the figure, even if it isn't the nearest" {
  expect Unit.cups.phrase_or_trickle(Amount { ml: 4, cups: 0 }) == "less than a cup a minute"
  expect Unit.cups.phrase_or_trickle(Amount { ml: -1, cups: -1 }) == "1 cup a minute"
  expect Unit.cups.phrase_or_trickle(Amount { ml: 6, cups: 2 }) == "2 cups a minute"
}

test "a rate in mL is shown as it is" {
  rate = each(0, 1, 2, 75, 1999)
  expect Unit.ml.phrase_or_trickle(Amount.nearest(rate)) == "{rate} mL a second"
}
