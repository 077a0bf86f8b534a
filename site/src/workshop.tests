test "the history goes back 200 changes, and no further" {
  var kept = empty_history(), shown = Drawing {}
  for _ in 0..201 {
    kept.record(shown)
    shown.is_hydrant_on = not shown.is_hydrant_on
  }

  for _ in 0..200 { expect kept.undo(edit shown) }

  expect not kept.can_undo()
}
