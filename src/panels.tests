import ./helpers { Load, load_at, plan_with }
import ./plan { Plan }
import ./screens { screen_after }

test "the route shows where the ship is, and the panel says if nothing is in the way there" {
  arriving = screen_after(Plan.sample(), "v")
  expect arriving.lines()[1].starts_with(" Hythe ─▶  A  Alder ──")
  expect arriving.lines()[15].starts_with("In the way at Alder: 0 ")
  expect arriving.lines()[16].starts_with("  Nothing has to be shifted. ")
  expect screen_after(Plan.sample(), "vv").lines()[1].starts_with(" Hythe ──  A [Alder]──")
}

test "the load list scrolls to the selected box" {
  expect screen_after(Plan.sample(), "n".repeat(200)).contains("▶  A  #130  4 t")
}

test "the cursor scrolls a long list of boxes in the way" {
  var loads = List<Load>()
  for row in 0..ship.row_count {
    loads.extend([load_at(row, :hold, :alder, 9), load_at(row, :hold, :brora, 9)])
  }

  expect screen_after(plan_with(loads), "vhh").contains("In the way at Alder: 6 (1–4)")
  expect screen_after(plan_with(loads), "vlll").contains("In the way at Alder: 6 (3–6)")
}
