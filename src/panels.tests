import ./plan { Plan }
import ./screens { screen_after }

test "the route shows where the ship is, and the panel says if nothing is in the way there" {
  arriving = screen_after(Plan.sample(), "v")
  expect arriving.lines()[1].starts_with(" Hythe ─▶  A  Alder ──")
  expect arriving.lines()[15].starts_with("In the way at Alder: 0 ")
  expect arriving.lines()[16].starts_with("  Nothing has to be shifted. ")
  expect screen_after(Plan.sample(), "vv").lines()[1].starts_with(" Hythe ──  A [Alder]──")
}
