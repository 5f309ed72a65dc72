import ./helpers { Load, file_with_tanks, plan_with }

fn entry(number: Int, slot: Str, tonnes: Int = 20) -> Text {
  `{"number":`
    + "{number}"
    + `,"destination":"brora","tonnes":`
    + "{tonnes}"
    + `,"slot":"`
    + slot
    + `"}`
}

fn file_of(entries: [Text]) -> Text { `{"containers":[` + entries.join(",") + "]}" }

fn refusal(source: Str) -> Text {
  _ = decode(source) catch e { return "{e.reason}" }
  "none"
}

test "any plan reopens as it was" (loads: List<Load>, waiting: List<(Port, Tonnes)>) {
  stowed = plan_with(loads.first_items(300), waiting.first_items(300))
  expect decode(encode(stowed)) == stowed
  expect encode(stowed).lines().size == 1 + stowed.cargo.size
}

test "each container is saved on a line of its own" {
  stowed =
    plan_with([Load { stack: ship.stack_at(2, 3, :deck), destination: :alder }], [(:corran, 7)])
  expect encode(stowed).lines() == [
    `{"containers":[`,
    `  {"number":1,"destination":"alder","tonnes":10,"slot":"10-01-82"},`,
    `  {"number":2,"destination":"corran","tonnes":7}]}`,
  ]
}

test "a file may list a stack from the top down, or have no cargo" {
  stowed = decode(file_of([entry(1, "10-01-04"), entry(2, "10-01-02")]))
  expect helpers.numbers(stowed.stacks[ship.stack_at(2, 3, :hold)]) == [2, 1]
  expect decode(file_of([])).cargo.is_empty()
}

test "a file that breaks a rule is refused, with the reason" {
  expect refusal(file_of([entry(1, "10-01-02"), entry(1, "10-02-02")]))
    == "container 1 is listed twice"
  expect refusal(file_of([entry(1, "10-01-02"), entry(2, "10-01-02")]))
    == "two containers are in slot 10-01-02"
  expect refusal(file_of([entry(1, "10-01-84")])) == "container 1 has nothing under it"
  expect refusal(file_of([entry(1, "02-06-02")])) == "the ship has no slot 02-06-02"
  expect refusal(file_of([entry(1, "10-01-02", 33)])).contains("must be 4 to 32")
  expect decode(each("", "shopping list", "\{}", `{"containers":[],"ship":2}`)) fails Invalid { .. }
}

test "a file is either refused or has each box where it says" (heights: List<(u8, u8)>) {
  slots = ship.all_slots()[..8]
  placed = heights.map(((number, index)) => (1 + number % 9, slots[index % 8]))
  stowed = decode(file_of(placed.map(((number, slot)) => entry(number, slot.label())))) catch _ {
    return
  }

  expect stowed.cargo.size == placed.size and stowed.quay.is_empty()
  for (number, slot) in placed { expect plan.box_at(stowed.stacks, slot)?.number == number }
}

test "any ballast reopens as it was" (loads: List<Load>, ballast: Ballast) {
  var stowed = plan_with(loads.first_items(10))
  stowed.ballast = ballast
  expect decode(encode(stowed)) == stowed
}

test "each tank that has water is saved on a line of its own" {
  expect encode(helpers.ballasted(plan_with([], [(:corran, 7)]), :brora, [40, 0, 200, 0])).lines()
    == [
      `{"containers":[`,
      `  {"number":1,"destination":"corran","tonnes":7}],"ballast":[`,
      `  {"leg":"brora","tank":"fore","tonnes":40},`,
      `  {"leg":"brora","tank":"starboard","tonnes":200}]}`,
    ]
}

test "a tank that isn't listed is empty, and so is one that's given 0 t" {
  source = each(file_of([]), file_with_tanks([]), file_with_tanks([("alder", "fore", 0)]))
  expect decode(source).ballast == tanks.no_ballast
}

test "an old plan opens, even if it's now too deep" {
  text = encode(helpers.deeply_laden(600))
  expect not text.contains("ballast") and decode(text) == helpers.deeply_laden(600)
}

test "ballast that the keys couldn't give is refused, with the reason" {
  for tonnes in [110, 15, -10, Int.max_value(), Int.min_value()] {
    expect refusal(file_with_tanks([("alder", "fore", tonnes)]))
      == "the Fore tank for Alder takes 0 to 100 t in steps of 10, not {tonnes}"
  }

  expect refusal(file_with_tanks([("brora", "aft", 0), ("alder", "aft", 10), ("brora", "aft", 0)]))
    == "the Aft tank for Brora is listed twice"
  expect refusal(file_with_tanks([("alder", "wing", 10)])).contains("ballast[0].tank")
  expect refusal(file_with_tanks([("hythe", "fore", 10)])).contains("ballast[0].leg")
}
