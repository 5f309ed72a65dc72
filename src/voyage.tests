import ./helpers { Load, numbers, plan_with, work_with_crane }

fn hold(row: ship.Row, destination: Port) -> Load {
  Load { stack: ship.stack_at(2, row, :hold), destination }
}

fn deck(row: ship.Row, destination: Port) -> Load {
  Load { stack: ship.stack_at(2, row, :deck), destination }
}

fn lifts(loads: [Load]) -> List<Int> {
  stacks = plan_with(loads).stacks
  Port.all.map(port => Int(extra_lifts(stacks, port)))
}

test "boxes stacked in the order of their ports need no extra lifts" {
  expect lifts([]) == [0, 0, 0, 0]
  expect lifts([hold(0, :dunmere), hold(0, :corran), deck(0, :corran), deck(0, :alder)])
    == [0, 0, 0, 0]
}

test "a box is shifted at each port whose cargo it's above" {
  expect lifts([hold(0, :brora), hold(0, :alder), hold(0, :dunmere)]) == [1, 1, 0, 0]
}

test "opening a hatch shifts everything on its cover that stays aboard" {
  expect lifts([hold(0, :brora), deck(1, :corran), deck(2, :dunmere), deck(2, :brora)])
    == [0, 2, 0, 0]
}

test "the other cover, the next bay and the rest of the hold aren't disturbed" {
  next_bay = Load { stack: ship.stack_at(3, 2, :deck), destination: :dunmere }
  expect lifts([hold(2, :alder), deck(3, :dunmere), next_bay, hold(1, :dunmere)]) == [0, 0, 0, 0]
}

test "a box that's in the way twice over is lifted once" {
  expect lifts([hold(0, :alder), hold(1, :alder), deck(0, :alder), deck(0, :brora)]) == [1, 0, 0, 0]
}

test "a shifted box comes down when the one below it leaves" {
  stacks = plan_with([hold(0, :corran), hold(0, :alder), hold(0, :brora)]).stacks
  expect numbers(after_call(stacks, :alder)[ship.stack_at(2, 0, :hold)]) == [1, 3]
  expect after_call(stacks, :alder) == arriving_at(stacks, :brora)
  expect after_call(stacks, :dunmere).all(boxes => boxes.is_empty())
}

type TwoBays = Int where 0 <= it < 24

test "the extra lifts are those that a crane would make" (loads: List<(TwoBays, Port)>) {
  departure = plan_with(loads.first_items(200)
    .map(((stack, destination)) => Load { stack, destination })).stacks
  var aboard = departure.map(boxes => boxes)
  for port in Port.all {
    shifted = work_with_crane(edit aboard, port)
    expect numbers(shifts_at(departure, port).map(shift => shift.box)).sorted() == shifted
    expect extra_lifts(departure, port) == shifted.size
    expect after_call(departure, port)[..] == aboard[..]
  }
}
