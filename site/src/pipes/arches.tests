import ./fountain { Fountain }
import ./point { heading }
import ./scribbles { scribbled }
import ./shapes { drawing_of, stroke }
import ./drawing { Stroke }

test "a hop moves only its own part of the upper pipe" {
  (upright, bar) = (stroke([(350, 400), (350, 100)]), stroke([(300, 200), (500, 200)]))
  hops = Fountain(drawing_of([upright, bar])).bridges
  expect lifts(hops, 1, bar.line)[50] == at(0.0, -17.0)
  expect lifts(hops, 1, bar.line)[80].length() == 0.0
  expect lifts(hops, 0, upright.line)[50].length() == 0.0
}

test "a straight pipe bulges upward, or else to the right, whichever way it was drawn" {
  (middle, way) = (at(600.0, 300.0), heading(F64(each(0..24)) * pi / 12.0))
  strokes = [way.upward_normal(), way].map(along => Stroke {
    line: Polyline { corners: [middle - along * 100.0, middle + along * 100.0] },
  })

  top = Fountain(drawing_of(strokes)).point_of(Spot { stroke: 1, along: 100 })
  expect top.distance_to(middle + way.upward_normal() * 17.0) < 1e-6
}

test "every hop is under an arch, every arch has a hop at each end, and they aren't crowded" (
  seed: u32,
) {
  hops = Fountain(scribbled(seed)).bridges
  found = find(hops)
  for hop in hops {
    Spot { stroke: number, along } = hop.over
    expect found.any(arch => arch.stroke == number and arch.from + 30 <= along <= arch.to - 30)
  }

  for index, arch in found {
    for along in [arch.from + 30, arch.to - 30] {
      expect hops.any(hop => hop.over == Spot { stroke: arch.stroke, along })
    }

    expect found[..index].all(other => other.stroke < arch.stroke or other.from + 30 <= arch.from)
  }
}

fn expect_sound_arches(seed: u32) {
  hops = Fountain(scribbled(seed)).bridges
  found = find(hops)
  for arch in found {
    for along in arch.from + 1..arch.to {
      expect hops.any(hop => hop.over.stroke == arch.stroke and (hop.over.along - along).abs() < 30)
    }
  }

  // Only a very tight loop may be all in one arch.
  for hop in hops {
    top = found.last_where(arch => arch.has(hop.over)) else panic("every hop is under an arch")
    expect not top.has(hop.under) or hop.over.along < top.from + 60
  }
}

test "an arch has no level stretch, and a stroke's hop over itself is painted over it" (seed: u32) {
  expect_sound_arches(seed)
}

test "a loop that's wholly after the hop before it is painted over itself" {
  expect_sound_arches(57897)
}

test "a corner that hops a later pass of its stroke is painted over that pass" {
  expect_sound_arches(18)
}
