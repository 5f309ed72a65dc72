import ./helpers { Load, numbers, numbers_found, plan_with }

const middle = ship.stack_at(2, 2, :hold)

fn three_high() -> Plan {
  plan_with(List.filled(3, Load { stack: middle, destination: :alder }), [(:brora, 20)])
}

test "a new plan lists the last port first, and the heaviest first" {
  expect numbers(plan_with([], [(:alder, 30), (:corran, 5), (:corran, 9)]).quay) == [3, 2, 1]
}

test "two containers can't share a number" {
  box = Container { number: 7, destination: :alder, tonnes: 10 }
  expect Plan.new([box, Container { ..box, tonnes: 11 }]) fails RepeatedNumber { number: 7 }
}

test "a full stack takes no more, and a box can't be placed twice" {
  var stowed = three_high()
  expect stowed.place(stowed.cargo[3], middle) fails :stack_full
  expect stowed.place(stowed.cargo[0], 0) fails :not_on_quay
  expect stowed == three_high()
}

test "the boxes above a lifted one come down" {
  var stowed = three_high()
  expect stowed.lift(Slot { stack: middle, height: 0 }).number == 1
  expect numbers(stowed.stacks[middle]) == [2, 3] and numbers(stowed.quay) == [4, 1]
  expect stowed.lift(Slot { stack: middle, height: 2 }) fails :empty_slot
}

test "two boxes swap, and a box can't swap with thin air" {
  var stowed = three_high()
  stowed.swap(Slot { stack: middle, height: 0 }, Slot { stack: middle, height: 2 })
  expect numbers(stowed.stacks[middle]) == [3, 2, 1]
  expect stowed.swap(
    Slot { stack: middle, height: 0 },
    Slot { stack: 0, height: 0 },
  ) fails :empty_slot
}

test "a box that's reweighed moves on the quay, and keeps its place in the cargo" {
  var stowed = plan_with([], [(:alder, 9), (:alder, 10), (:brora, 4)])
  expect stowed.reweigh(stowed.cargo[0], 10).description() == "#001 (10 t for Alder)"
  expect numbers(stowed.quay) == [3, 1, 2]
  expect stowed == plan_with([], [(:alder, 10), (:alder, 10), (:brora, 4)])
}

test "a box that's aboard can't be reweighed" {
  var stowed = three_high()
  expect stowed.reweigh(stowed.cargo[0], 11) fails :not_on_quay
  expect stowed == three_high()
}

test "a stack may carry exactly its limit" {
  deck = ship.stack_at(2, 2, :deck)
  load = Load { stack: deck, destination: :alder, tonnes: 25 }
  expect not is_overloaded(plan_with([load, load]).stacks, deck)
  expect is_overloaded(plan_with([load, Load { ..load, tonnes: 26 }]).stacks, deck)
}

type Few = Int where 0 <= it < 4  // With few stacks and heights, the steps often meet.
type Step = place(u8, Few) | lift(Few, Few) | swap(Few, Few, Few, Few) | reweigh(u8, Tonnes)

test "any steps keep each container in one place" (steps: List<Step>) {
  var stowed = Plan.sample()
  for step in steps {
    {
      match step {
        :place(index, stack) => _ = stowed.place(stowed.cargo[index % 120], stack)
        :lift(stack, height) => _ = stowed.lift(Slot { stack, height })
        :swap(a, b, c, d) => stowed.swap(Slot { stack: a, height: b }, Slot { stack: c, height: d })
        :reweigh(index, weight) => _ = stowed.reweigh(stowed.cargo[index % 120], weight)
      }
    } catch _ {}

    expect numbers_found(stowed) == numbers(cargo.sample())
  }
}
