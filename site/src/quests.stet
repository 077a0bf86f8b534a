// Things to try, which are ticked off when an edit really does them.
import json { Json }
import ./motion/garden
import ./motion/spray
import ./pipes/drawing { Drawing }
import ./pipes/edits { Edit }
import ./pipes/fountain { Fountain, percent }
import ./pipes/gauges { Jet }

pub table Quest | label: Str {
  prick         | "Prick a pipe to open a jet"
  join          | "End a line on a pipe"
  bridge        | "Cross a pipe with a bridge"
  steal         | "Widen a jet until the others sink"
  shut          | "Stop a jet with a valve"
  starve        | "Starve a jet with thin pipe"
  revive        | "Revive a jet with a loop"
  bloom         | "Water all ten flowers at once"
}

pub Quest is Json

// These are percentages of the full pressure.
const plain_to_see = 10
const starving = 25

pub fn Quest.is_done_by(self, change: Edit, before: Fountain, after: Fountain) -> Bool {
  match self {
    :prick => change is :prick(_, _) and running(after) > running(before)
    :join => change is :lay(_, _) and after.joins.any(join => {
      join.end is :pipe(end) and end.stroke == before.drawing.strokes.size
    })
    :bridge => change is :lay(_, _)
      and after.bridges.any(
        bridge => max(bridge.over.stroke, bridge.under.stroke) == before.drawing.strokes.size
      )
    :steal => change is :widen(widened)
      and any_jet(
        before,
        after,
        (was, now) => was.spot != widened and gain(now, was) >= plain_to_see,
      )
    :shut => change is :turn_valve(_)
      and any_jet(before, after, (was, now) => was.amount.ml > 0 and not now.is_wet)
    :starve => starved(after) > starved(before)
      and starved(Fountain(without_thin(after.drawing))) < starved(after)
    :revive => change is :lay(_, _) | :turn_valve(_)
      and after.supplied.ml > before.supplied.ml
      and any_jet(before, after, (was, now) => was.is_wet and gain(was, now) >= plain_to_see)
    :bloom => garden.watered(spray.streams_of(after)).all(is_wet => is_wet)
  }
}

fn running(fountain: Fountain) -> Int { fountain.jets.count(jet => jet.amount.ml > 0) }

fn starved(fountain: Fountain) -> Int {
  fountain.jets.count(jet => jet.is_wet and percent(jet.pressure) < starving)
}

fn gain(from: Jet, to: Jet) -> Int { percent(to.pressure) - percent(from.pressure) }

// Compares each jet with what it was before an edit that left the strokes' numbers alone.
fn any_jet(before: Fountain, after: Fountain, test: fn(Jet, Jet) -> Bool) -> Bool {
  later = after.jets
  before.jets.any(was => later.any(now => now.spot == was.spot and test(was, now)))
}

fn without_thin(take drawing: Drawing) -> Drawing {
  for edit stroke in drawing.strokes {
    if stroke.bore == :thin { stroke.bore = :medium }
  }

  drawing
}
