// What happens to the cargo at each port: which boxes leave, and which are in their way.
//
// A box that's in the way is lifted off, and then put back in its own stack, in the same order.
import ./cargo { Container, Port }
import ./plan { Stowage, box_at }
import ./ship { Cover, Slot, Stack, stack_count }

fn without_first_calls(departure: Stowage, calls: Int) -> Stowage {
  var aboard = departure
  for stack in 0..stack_count {
    aboard[stack] = departure[stack].filter(box => Int(box.destination) >= calls)
  }

  aboard
}

// On a leg she carries the boxes for the port at its end, and for those after it.
pub spec fn cargo_on_leg(departure: [List<Container>], leg: Port) -> List<List<Container>> {
  departure.map(boxes => boxes.filter(box => Int(box.destination) >= Int(leg)))
}

// Returns what's aboard on the leg that ends at `port`.
pub fn arriving_at(departure: Stowage, port: Port) -> Stowage {
  // A box stays in its stack until its own port, and no longer.
  claim result == cargo_on_leg(departure, port)

  without_first_calls(departure, Int(port))
}

// Returns what's aboard once the call at `port` is over.
pub fn after_call(departure: Stowage, port: Port) -> Stowage {
  claim every stack in 0..stack_count {
    result[stack] == departure[stack].filter(box => Int(box.destination) > Int(port))
  }

  without_first_calls(departure, Int(port) + 1)
}

// Whether a crane can only reach `lower` once `upper` is clear. This is written in terms of bays
// and rows, so that it also checks `ship.cover_of`.
spec fn shuts_in(upper: Slot, lower: Slot) -> Bool {
  if upper.stack == lower.stack { return upper.height > lower.height }

  ship.level_of(upper.stack) is :deck
    and ship.level_of(lower.stack) is :hold
    and ship.bay_of(upper.stack) == ship.bay_of(lower.stack)
    and (ship.row_of(upper.stack) < 3) == (ship.row_of(lower.stack) < 3)
}

// Whether the box in a slot stays aboard at `port`, and shuts in one that leaves there.
spec fn is_in_the_way(aboard: Stowage, slot: Slot, port: Port) -> Bool {
  slot.height < aboard[slot.stack].size
    and aboard[slot.stack][slot.height].destination != port
    and any stack in 0..stack_count {
      any height in 0..aboard[stack].size {
        aboard[stack][height].destination == port and shuts_in(slot, Slot { stack, height })
      }
    }
}

pub fn must_open(aboard: Stowage, cover: Cover, port: Port) -> Bool {
  for stack in 0..stack_count {
    if ship.level_of(stack) is :hold
        and ship.cover_of(stack) == cover
        and aboard[stack].any(box => box.destination == port) {
      return true
    }
  }

  false
}

pub type Obstruction = above_cargo | on_hatch_cover

// Returns why the box in a slot has to be shifted, if it does. `aboard` is the ship as it arrives.
pub fn obstruction(aboard: Stowage, slot: Slot, port: Port) -> Obstruction? {
  claim (result is not none) == is_in_the_way(aboard, slot, port)

  box = try box_at(aboard, slot)
  if box.destination == port { return none }
  if aboard[slot.stack][..slot.height].any(below => below.destination == port) {
    return :above_cargo
  }

  if ship.level_of(slot.stack) is :deck and must_open(aboard, ship.cover_of(slot.stack), port) {
    return :on_hatch_cover
  }

  none
}

pub data Shift { slot: Slot, box: Container, reason: Obstruction }

// Returns the boxes that have to be shifted at a port, with their slots as the ship arrives.
pub fn shifts(aboard: Stowage, port: Port) -> List<Shift> {
  // Every box in the way is listed once, and no other box is listed.
  claim every slot: Slot {
    result.count(shift => shift.slot == slot) == Int(is_in_the_way(aboard, slot, port))
  }

  claim every shift in result { box_at(aboard, shift.slot) == shift.box }

  var found = List<Shift>()
  for stack in 0..stack_count {
    for height, box in aboard[stack] {
      invariant every slot: Slot {
        found.count(shift => shift.slot == slot) == Int(
          (slot.stack < stack or (slot.stack == stack and slot.height < height))
            and is_in_the_way(aboard, slot, port)
        )
      }

      here = Slot { stack, height }
      if obstruction(aboard, here, port) is some(reason) {
        found.push(Shift { slot: here, box, reason })
      }
    }
  }

  found
}

pub fn shifts_at(departure: Stowage, port: Port) -> List<Shift> {
  shifts(arriving_at(departure, port), port)
}

pub fn extra_lifts(departure: Stowage, port: Port) -> Size {
  claim result == shifts(arriving_at(departure, port), port).size

  shifts_at(departure, port).size
}

pub fn total_extra_lifts(departure: Stowage) -> Int {
  Port.all.sum(port => extra_lifts(departure, port))
}
