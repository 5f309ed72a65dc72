test "the ship has 164 slots, each with its own label" {
  expect all_slots().size == 164
  expect Set.of(all_slots().map(slot => slot.label())).size == 164
}

test "a slot is found by its bay, row and tier" {
  for slot in all_slots() {
    expect slot_at(bay_of(slot.stack), row_of(slot.stack), slot.tier()) == slot
  }
}

test "slots are labeled by bay, row and tier" {
  expect slot_at(0, 2, 0)?.label() == "02-02-02"
  expect slot_at(4, 5, 3)?.label() == "18-05-82"
}

test "the bow has no slots in its bilges or in its top tier" {
  expect slot_at(0, 0, 1) is none and slot_at(0, 3, 5) is none
  expect slot_at(0, 0, 2)?.height == 0
}

// The claims take the ship's shape from this module, so it's spelled out here.
test "the hull has this shape, with each bay's tiers from the top down" {
  shape = [0, 1, 2, 3, 4].map(
    bay => [5, 4, 3, 2, 1, 0]
      .map(tier => {
        [0, 1, 2, 3, 4, 5]
          .map(row => if slot_at(bay, row, tier) is none { "." } else { "#" })
          .join("")
      })
      .join(" ")
  )

  expect shape == [
    "...... ###### ###### ###### .####. ..##..",
    "###### ###### ###### ###### ###### .####.",
    "###### ###### ###### ###### ###### ######",
    "###### ###### ###### ###### ###### ######",
    "###### ###### ###### ###### ###### .####.",
  ]
}

test "a hatch cover spans three rows of one bay" {
  cover = cover_of(stack_at(1, 0, :deck))
  expect cover_of(stack_at(1, 2, :hold)) == cover
  expect cover_of(stack_at(1, 3, :hold)) != cover and cover_of(stack_at(2, 0, :hold)) != cover
}
