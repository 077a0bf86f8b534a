import ../pipes/drawing { Drawing, Prick, Stroke }
import ../pipes/shapes { stroke }

fn one_jet(is_hydrant_on: Bool) -> List<Stream> {
  pipe = Stroke { ..stroke([(132, 612), (732, 612)]), pricks: [Prick { along: 400, aim: -90 }] }
  streams_of(Fountain(Drawing { strokes: [pipe], is_hydrant_on }))
}

fn play(edit spray: Spray, seconds: Int) {
  for _ in 0..20 * seconds { spray.advance(0.05) }
}

test "drops climb as high as the pressure sends them" {
  // The pressure is 1550, and 19% of that is 294. The nozzle's tip is at 612 - 19.
  var spray = Spray()
  spray.follow(one_jet(true))
  play(edit spray, 5)
  top = spray.drops.map(drop => drop.position.y).min() else panic("there are no drops")
  expect top.is_near(593.0 - 294.0, 10.0)
}

test "a jet that's shut off sinks, and then leaves no water in the air" {
  var spray = Spray()
  spray.follow(one_jet(true))
  play(edit spray, 2)
  spray.follow(one_jet(false))
  expect spray.streams[0].is_running()
  play(edit spray, 4)
  expect spray.drops.is_empty() and not spray.streams[0].is_running()
}

test "a dry jet never sheds a drop" {
  var spray = Spray()
  spray.follow(one_jet(false))
  for _ in 0..100 {
    spray.advance(0.05)
    expect spray.drops.is_empty()
  }
}

test "a dry jet doesn't take on the motion of a running one, even at the same point" {
  [running] = one_jet(true) else panic("there's one jet")
  for shift in [at(0.0, 0.0), at(100.0, 0.0), at(0.0, -100.0)] {
    dry = Stream {
      ..running,
      spot: Spot { stroke: 1, along: 0 },
      base: running.base + shift,
      goal: 0.0,
    }

    var spray = Spray()
    for _ in 0..40 {
      spray.follow([running, dry])
      spray.advance(0.05)
      expect spray.streams[1].speed == 0.0
    }

    expect spray.streams[0].is_running()
  }
}

test "a jet keeps its motion when its stroke gets a new number, and a new jet starts from rest" {
  var spray = Spray()
  spray.follow(one_jet(true))
  play(edit spray, 2)
  renumbered = Stream { ..one_jet(true)[0], spot: Spot { stroke: 1, along: 400 } }
  beside = Stream { ..one_jet(true)[0], base: renumbered.base + at(100.0, 0.0) }
  spray.follow([renumbered, beside])
  expect spray.streams.map(stream => stream.is_running()) == [true, false]
}
