test "a rate comes to the nearest whole cup, and just one of them is a cup" {
  expect [0, 2, 3, 6, 7, 75, 333, 364].map(rate => Unit.cups.amount(rate)) == [
    "0 cups a minute", "0 cups a minute", "1 cup a minute", "1 cup a minute", "2 cups a minute",
    "18 cups a minute", "80 cups a minute", "87 cups a minute",
  ]
}

test "only water that's moving is less than a cup" {
  expect [0, 1, 2, 3].map(rate => Unit.cups.amount_or_trickle(rate))
    == ["0 cups a minute", "less than a cup a minute", "less than a cup a minute", "1 cup a minute"]
}

test "a rate in mL is shown as it is" {
  rate = each(0, 1, 2, 75, 1999)
  expect Unit.ml.amount_or_trickle(rate) == "{rate} mL a second"
}
