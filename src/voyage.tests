import ./helpers { Load, load_at, numbers, plan_with, work_with_crane }

fn lifts(loads: [Load]) -> List<Int> {
  stacks = plan_with(loads).stacks
  Port.all.map(port => Int(extra_lifts(stacks, port)))
}

test "boxes stacked in the order of their ports need no extra lifts" {
  expect lifts([]) == [0, 0, 0, 0]
  expect lifts([
    load_at(0, :hold, :dunmere),
    load_at(0, :hold, :corran),
    load_at(0, :deck, :corran),
    load_at(0, :deck, :alder),
  ]) == [0, 0, 0, 0]
}

test "a box is shifted at each port whose cargo it's above" {
  expect lifts([load_at(0, :hold, :brora), load_at(0, :hold, :alder), load_at(0, :hold, :dunmere)])
    == [1, 1, 0, 0]
}

test "opening a hatch shifts everything on its cover that stays aboard" {
  expect lifts([
    load_at(0, :hold, :brora),
    load_at(1, :deck, :corran),
    load_at(2, :deck, :dunmere),
    load_at(2, :deck, :brora),
  ]) == [0, 2, 0, 0]
}

test "the other cover, the next bay and the rest of the hold aren't disturbed" {
  next_bay = load_at(2, :deck, :dunmere, bay: 3)
  expect lifts([
    load_at(2, :hold, :alder),
    load_at(3, :deck, :dunmere),
    next_bay,
    load_at(1, :hold, :dunmere),
  ]) == [0, 0, 0, 0]
}

test "a box that's in the way twice over is lifted once" {
  expect lifts([
    load_at(0, :hold, :alder),
    load_at(1, :hold, :alder),
    load_at(0, :deck, :alder),
    load_at(0, :deck, :brora),
  ]) == [1, 0, 0, 0]
}

test "a shifted box comes down when the one below it leaves" {
  stacks = plan_with([
    load_at(0, :hold, :corran),
    load_at(0, :hold, :alder),
    load_at(0, :hold, :brora),
  ]).stacks
  expect numbers(after_call(stacks, :alder)[ship.stack_at(2, 0, :hold)]) == [1, 3]
  expect after_call(stacks, :alder) == arriving_at(stacks, :brora)
  expect after_call(stacks, :dunmere).all(boxes => boxes.is_empty())
}

type TwoBays = Int where 0 <= it < 24

test "the extra lifts are those that a crane would make" (loads: List<(TwoBays, Port)>) {
  departure = plan_with(loads.first_items(200)
    .map(((stack, destination)) => Load { stack, destination })).stacks
  var aboard = departure.map(boxes => boxes)
  for port in Port.all {
    shifted = work_with_crane(edit aboard, port)
    expect numbers(shifts_at(departure, port).map(shift => shift.box)).sorted() == shifted
    expect extra_lifts(departure, port) == shifted.size
    expect after_call(departure, port)[..] == aboard[..]
  }
}
