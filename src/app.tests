import ./helpers { numbers }

fn started() -> App { App { plan: Plan.sample() } }

test "a box drops to the top of the stack, and the cursor follows it" {
  var state = App { ..started(), cursor: Cursor { bay: 2, row: 2, tier: 2 } }
  state.place()
  expect state.cursor.tier == 0 and state.selected_box()?.number == 402
  expect state.notice == :done("Placed #401 (32 t for Dunmere) in 10-02-02.")
}

test "a full stack refuses, and that isn't something to undo" {
  var state = started()
  for _ in 0..4 { state.place() }
  expect state.notice is some(:refused(_)) and state.plan.quay.size == 117 and state.past.size == 3
}

test "a lifted box is the next one to be placed" {
  var state = started()
  state.select_next_port()
  state.place()
  state.select_by(-5)
  state.lift()
  expect state.selected_box()?.number == 301 and state.plan == Plan.sample()
}

test "the selection steps through the ports, and stays in the list" {
  var state = started()
  for expected in [301, 201, 101, 401] {
    state.select_next_port()
    expect state.selected_box()?.number == expected
  }

  state.select_by(500)
  state.place()
  expect state.selected_box()?.number == 129
}

test "a swap takes two boxes, and is called off if the plan changes in between" {
  var state = started()
  state.place()
  state.place()
  state.swap()
  state.move_cursor(tiers: -1)
  state.swap()
  expect numbers(state.plan.stacks[state.cursor.stack()]) == [402, 401]

  state.swap()
  state.lift()
  expect state.swap_from is none
}

test "undo goes back one change at a time, to the start" {
  var state = started()
  state.place()
  placed = state.plan
  state.lift()
  state.undo()
  expect state.plan == placed
  state.undo()
  expect state.plan == Plan.sample() and state.selected_box()?.number == 401
  state.undo()
  expect state.notice == :refused("There's nothing to undo.")
}
