import ./helpers { Load, plan_with }

fn entry(number: Int, slot: Str, tonnes: Int = 20) -> Text {
  `{"number":`
    + "{number}"
    + `,"destination":"brora","tonnes":`
    + "{tonnes}"
    + `,"slot":"`
    + slot
    + `"}`
}

fn file_of(entries: [Text]) -> Text { `{"containers":[` + entries.join(",") + "]}" }

fn refusal(source: Str) -> Text {
  _ = decode(source) catch e { return "{e.reason}" }
  "none"
}

test "any plan reopens as it was" (loads: List<Load>, waiting: List<(Port, Tonnes)>) {
  stowed = plan_with(loads.first_items(300), waiting.first_items(300))
  expect decode(encode(stowed)) == stowed
  expect encode(stowed).lines().size == 1 + stowed.cargo.size
}

test "each container is saved on a line of its own" {
  stowed =
    plan_with([Load { stack: ship.stack_at(2, 3, :deck), destination: :alder }], [(:corran, 7)])
  expect encode(stowed).lines() == [
    `{"containers":[`,
    `  {"number":1,"destination":"alder","tonnes":10,"slot":"10-01-82"},`,
    `  {"number":2,"destination":"corran","tonnes":7}]}`,
  ]
}

test "a file may list a stack from the top down, or have no cargo" {
  stowed = decode(file_of([entry(1, "10-01-04"), entry(2, "10-01-02")]))
  expect helpers.numbers(stowed.stacks[ship.stack_at(2, 3, :hold)]) == [2, 1]
  expect decode(file_of([])).cargo.is_empty()
}

test "a file that breaks a rule is refused, with the reason" {
  expect refusal(file_of([entry(1, "10-01-02"), entry(1, "10-02-02")]))
    == "container 1 is listed twice"
  expect refusal(file_of([entry(1, "10-01-02"), entry(2, "10-01-02")]))
    == "two containers are in slot 10-01-02"
  expect refusal(file_of([entry(1, "10-01-84")])) == "container 1 has nothing under it"
  expect refusal(file_of([entry(1, "02-06-02")])) == "the ship has no slot 02-06-02"
  expect refusal(file_of([entry(1, "10-01-02", 33)])).contains("must be 4 to 32")
  expect decode(each("", "shopping list", "\{}", `{"containers":[],"ship":2}`)) fails Invalid { .. }
}

test "a file is either refused or has each box where it says" (heights: List<(u8, u8)>) {
  slots = ship.all_slots()[..8]
  placed = heights.map(((number, index)) => (1 + number % 9, slots[index % 8]))
  stowed = decode(file_of(placed.map(((number, slot)) => entry(number, slot.label())))) catch _ {
    return
  }

  expect stowed.cargo.size == placed.size and stowed.quay.is_empty()
  for (number, slot) in placed { expect plan.box_at(stowed.stacks, slot)?.number == number }
}
