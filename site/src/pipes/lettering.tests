import ./fountain { Fountain }

const alphabet = "ABCDEFGHIJKLMNOPQRSTUVWXYZ"

test "every letter is wet all over and has one jet, at the largest and smallest size" {
  for letter in alphabet.chars {
    for count in [1, most_letters] {
      fountain = Fountain(write("{letter}".repeat(count)))
      expect fountain.runs.all(run => run.is_wet)
      expect fountain.jets.size == count and fountain.jets.all(jet => jet.amount.ml > 0)
    }
  }
}

test "a letter's valve shuts off that letter alone" {
  for letter in alphabet.chars {
    var drawing = write("{letter}".repeat(most_letters))
    first = drawing.strokes.find_where(stroke => stroke.bore == :thin) else panic("no riser")
    drawing.strokes[first].valves[0].is_open = false
    expect Fountain(drawing).jets.map(jet => jet.amount.ml > 0) == [false] + List.filled(11, true)
  }
}

test "case and accents don't matter, and a space or a hyphen leaves a gap" {
  expect write(" Jo-Ann ") == write("JO ANN")
  expect write("Zoë") == write("ZOE")
  expect Fountain(write("Jo-Ann")).jets.size == 5
}

test "a name that can't be plumbed says why" {
  expect write(" - ") fails Problem.empty
  expect write("ABCDEFGHIJKLM") fails Problem.too_long
  expect write("R2") fails Problem.unknown('2')
}
