type WordLength = Int where 1 <= it <= 6

test "a name is written just if its letters and spaces fit, and a refusal names both" (
  first: WordLength,
  rest: [WordLength],
) {
  name = ([first] + rest).map(length => "a".repeat(length)).join(" ")
  _ = lettering.write(name) catch problem {
    expect name.size > 12
    expect explain(problem).contains("12 letters") and explain(problem).contains("spaces count")
    return
  }

  expect name.size <= 12
}
