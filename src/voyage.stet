// What happens to the cargo at each port: which boxes leave, and which are in their way.
//
// A box that's in the way is lifted off, and then put back in its own stack, in the same order.
import ./cargo { Container, Port }
import ./plan { Stowage, box_at }
import ./ship { Cover, Slot, Stack, stack_count }

fn without_first_calls(departure: Stowage, calls: Int) -> Stowage {
  var aboard = departure
  for stack in 0..stack_count {
    aboard[stack] = departure[stack].filter(box => Int(box.destination) >= calls)
  }

  aboard
}

// On a leg she carries the boxes for the port at its end, and for those after it.
pub spec fn cargo_on_leg(departure: [List<Container>], leg: Port) -> List<List<Container>> {
  departure.map(boxes => boxes.filter(box => Int(box.destination) >= Int(leg)))
}

// Returns what's aboard on the leg that ends at `port`.
pub fn arriving_at(departure: Stowage, port: Port) -> Stowage {
  // A box stays in its stack until its own port, and no longer.
  claim result == cargo_on_leg(departure, port)

  without_first_calls(departure, Int(port))
}

// Returns what's aboard once the call at `port` is over.
pub fn after_call(departure: Stowage, port: Port) -> Stowage {
  claim every stack in 0..stack_count {
    result[stack] == departure[stack].filter(box => Int(box.destination) > Int(port))
  }

  without_first_calls(departure, Int(port) + 1)
}

// Whether `upper` stands on the hatch cover over `lower`. This is written in terms of bays and
// rows, so that it also checks `ship.cover_of`.
spec fn is_on_cover_of(upper: Stack, lower: Stack) -> Bool {
  ship.level_of(upper) is :deck
    and ship.level_of(lower) is :hold
    and ship.bay_of(upper) == ship.bay_of(lower)
    and (ship.row_of(upper) < 3) == (ship.row_of(lower) < 3)
}

// Whether there's a box here that stays aboard at `port`, and shuts in one that leaves there.
pub spec fn is_in_the_way(
  aboard: [List<Container>],
  stack: Stack,
  height: Int,
  port: Port,
) -> Bool {
  require aboard.size == stack_count

  0 <= height < aboard[stack].size
    and aboard[stack][height].destination != port
    and any lower in 0..stack_count {
      any below in 0..aboard[lower].size {
        aboard[lower][below].destination == port
          and if lower == stack { below < height } else { is_on_cover_of(stack, lower) }
      }
    }
}

// How many of the lowest boxes in a stack are in the way.
spec fn count_in_stack(aboard: [List<Container>], stack: Stack, boxes: Int, port: Port) -> Int {
  require aboard.size == stack_count

  range_list(0, boxes).count(height => is_in_the_way(aboard, stack, height, port))
}

// How many boxes are in the way in the first stacks.
spec fn count_in_stacks(aboard: [List<Container>], stacks: Int, port: Port) -> Int {
  require aboard.size == stack_count, stacks <= stack_count

  if stacks <= 0 { return 0 }
  count_in_stacks(aboard, stacks - 1, port)
    + count_in_stack(aboard, stacks - 1, aboard[stacks - 1].size, port)
}

// How many boxes are in the way when she arrives at a port.
pub spec fn count_in_the_way(departure: [List<Container>], port: Port) -> Int {
  require departure.size == stack_count

  count_in_stacks(cargo_on_leg(departure, port), stack_count, port)
}

pub spec fn count_on_voyage(departure: [List<Container>]) -> Int {
  require departure.size == stack_count

  Port.all.sum(port => count_in_the_way(departure, port))
}

pub fn must_open(aboard: Stowage, cover: Cover, port: Port) -> Bool {
  for stack in 0..stack_count {
    if ship.level_of(stack) is :hold
        and ship.cover_of(stack) == cover
        and aboard[stack].any(box => box.destination == port) {
      return true
    }
  }

  false
}

pub type Obstruction = above_cargo | on_hatch_cover

// Returns why the box in a slot has to be shifted, if it does. `aboard` is the ship as it arrives.
pub fn obstruction(aboard: Stowage, slot: Slot, port: Port) -> Obstruction? {
  claim (result is not none) == is_in_the_way(aboard, slot.stack, slot.height, port)

  box = try box_at(aboard, slot)
  if box.destination == port { return none }
  if aboard[slot.stack][..slot.height].any(below => below.destination == port) {
    return :above_cargo
  }

  if ship.level_of(slot.stack) is :deck and must_open(aboard, ship.cover_of(slot.stack), port) {
    return :on_hatch_cover
  }

  none
}

pub data Shift { slot: Slot, box: Container, reason: Obstruction }

// Returns the boxes that have to be shifted at a port, with their slots as the ship arrives.
pub fn shifts(aboard: Stowage, port: Port) -> List<Shift> {
  // Every box in the way is listed once, and no other box is listed.
  claim every slot: Slot {
    result.count(shift => shift.slot == slot)
      == Int(is_in_the_way(aboard, slot.stack, slot.height, port))
  }

  claim every shift in result { box_at(aboard, shift.slot) == shift.box }
  claim result.size == count_in_stacks(aboard, stack_count, port)

  var found = List<Shift>()
  for stack in 0..stack_count {
    invariant found.size == count_in_stacks(aboard, stack, port)

    for height, box in aboard[stack] {
      invariant found.size
        == count_in_stacks(aboard, stack, port) + count_in_stack(aboard, stack, height, port)
      invariant every slot: Slot {
        found.count(shift => shift.slot == slot) == Int(
          (slot.stack < stack or (slot.stack == stack and slot.height < height))
            and is_in_the_way(aboard, slot.stack, slot.height, port)
        )
      }

      here = Slot { stack, height }
      if obstruction(aboard, here, port) is some(reason) {
        found.push(Shift { slot: here, box, reason })
      }
    }
  }

  found
}

// Whether this box is one of those that `count_in_the_way` counts at a port.
pub spec fn is_shifted_at(departure: Stowage, box: Container, port: Port) -> Bool {
  aboard = cargo_on_leg(departure, port)
  any stack in 0..stack_count {
    any height in 0..aboard[stack].size {
      aboard[stack][height] == box and is_in_the_way(aboard, stack, height, port)
    }
  }
}

pub fn shifts_at(departure: Stowage, port: Port) -> List<Shift> {
  claim result.size == count_in_the_way(departure, port)
  claim every box: Container {
    result.any(shift => shift.box == box) == is_shifted_at(departure, box, port)
  }

  shifts(arriving_at(departure, port), port)
}

pub fn extra_lifts(departure: Stowage, port: Port) -> Size {
  claim result == count_in_the_way(departure, port)

  shifts_at(departure, port).size
}

pub fn total_extra_lifts(departure: Stowage) -> Int {
  claim result == count_on_voyage(departure)

  Port.all.sum(port => extra_lifts(departure, port))
}
