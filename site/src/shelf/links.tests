import random
import ../pipes/drawing { Prick, Stroke, Valve }
import ../pipes/lettering
import ../pipes/point { at }
import ../pipes/polyline { Polyline }
import ../pipes/samples { Sample }
import ../pipes/scribbles { scribbled }
import ../pipes/shapes { drawing_of, fullest, line, stroke }

fn arrives(drawing: Drawing) -> Bool {
  sent = Wall { name: "Zoé", drawing }
  read(write(sent)) == sent
}

// A link as someone might write it by hand, with any name and any text for its drawing.
pub fn link_with(name: [u8], text: Str = `{"strokes":[],"is_hydrant_on":true}`) -> Text {
  "wall={codec.base64_url(name)}.{codec.base64_url(gzip.compress(text))}"
}

test "any name and drawing arrive exactly, in characters that a link can have" (
  typed: Text,
  seed: u32,
) {
  for name in [typed, "a.b#c&d=%20", "👩\u{200d}🚒".repeat(20), "<b>\"\\"] {
    sent = Wall { name: name_from(name) else continue, drawing: scribbled(seed) }
    expect read(write(sent)) == sent
    expect write(sent).bytes
      .all(byte => byte is 'a'..='z' | 'A'..='Z' | '0'..='9' | '-' | '_' | '.' | '=')
  }
}

test "every picture and the longest names arrive exactly" {
  for sample in Sample.all { expect arrives(sample.drawing()) }
  for letter in "ABCDEFGHIJKLMNOPQRSTUVWXYZ".chars {
    expect arrives(lettering.write("{letter}".repeat(12)))
  }

  expect arrives(Drawing {})
}

test "a corner that isn't on a whole unit arrives exactly" {
  expect arrives(drawing_of([
    Stroke { line: Polyline { corners: [at(0.1 + 0.2, 1.0 / 3.0), at(1200.0, 671.999)] } },
  ]))
}

test "the fullest wall arrives, and one more of anything is refused" {
  var drawing = fullest()
  expect drawing.strokes.sum(pipe => pipe.line.corners.size) == 600
  expect drawing.strokes.sum(pipe => pipe.line.length()) == 24_000
  expect arrives(drawing) and json.encode(drawing).size < most_bytes / 2
  match each("corner", "unit", "jet", "valve", "stroke") {
    "corner" => drawing.strokes[89].line.corners.push(copy drawing.strokes[89].line.corners[5])
    "unit" => drawing.strokes[89].line.corners[5].x += 1.0
    "jet" => drawing.strokes[89].pricks.push(Prick { along: 5, aim: 0 })
    "valve" => drawing.strokes[89].valves.push(Valve { along: 5 })
    else => drawing = drawing_of(List.filled(91, stroke([(200, 200), (230, 200)])))
  }

  expect read(write(Wall { name: "Zoé", drawing })) is none
}

test "a link that's cut short anywhere is refused" {
  link = write(Wall { name: "Whale", drawing: Sample.whale.drawing() })
  for size in 0..link.size { expect read(link.first_bytes(size)) is none }
}

test "a link with a wrong letter in its drawing never gives another drawing" (seed: u32) {
  var dice = random.new(seed)
  sent = Wall { name: "A", drawing: scribbled(seed) }
  var link = write(sent).into_bytes()
  link[8 + dice.below(link.size - 8)] = u8('A' + dice.below(26))
  expect (read(link.utf8_lossy()) else sent) == sent
}

test "a link that isn't a wall is refused" (junk: Text) {
  expect read(junk) is none and read("wall={junk}") is none and read("wall=QQ.{junk}") is none
  expect read(link_with("A", text: `{"strokes":[]}`)) is not none
  for name in ["", "  ", "a".repeat(21)] {
    expect read(link_with(name, text: `{"strokes":[]}`)) is none
  }

  expect read(link_with([255], text: `{"strokes":[]}`)) is none
  off_the_wall = `{"strokes":[{"line":{"corners":[{"x":1,"y":1},{"x":1201,"y":1}]}}]}`
  for text in ["", "oops", "[]", off_the_wall] { expect read(link_with("A", text: text)) is none }
}

test "a small link that unpacks into something huge is refused" {
  expect read(link_with("A", text: `{"strokes":[]` + " ".repeat(1_000_000) + `}`)) is none
}

// Links that have been sent have to go on working.
test "a link in today's form is read" {
  link = "wall=Wm_DqQ.H4sIAAAAAAAA_1XLUQqDMBBF0b287xTUFoXZSgmS2rEG04wkUSqSvRcVCv093LshpiAjR9B9g7OeQRs6CZ7DaR9Qea0UVlBdVlkd0hTFT3RWeEhgEHqToDAF243nbJz4F-i258a-QZemVhjE7XWcZE7IWmExbuH_o1awsZWJPag3LnLWWR82rM9gfGrFg1KYOX8BdTvVC8QAAAA"
  pipe = Stroke {
    line: line([(132, 612), (700, 612)]),
    bore: :fat,
    pricks: [Prick { along: 400, aim: -76, hole: :spout }],
    valves: [Valve { along: 46, is_open: false }],
  }

  expect read(link) == Wall { name: "Zoé", drawing: drawing_of([pipe]) }
}
