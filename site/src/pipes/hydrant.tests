test "the hydrant reaches from its stub to short of its outlet, and from its wheel to its foot" {
  expect [at(22.0, 490.0), at(112.0, 678.0), wheel, gauge].all(covers)
  expect not [at(21.9, 560.0), at(112.1, 560.0), at(66.0, 489.9), at(66.0, 678.1)].any(covers)
  expect not covers(outlet)
}
