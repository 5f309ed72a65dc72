// A stowage plan: which containers are aboard and where, which are still on the quay, and
// what water is in the tanks.
//
// A stack is a list of its boxes from the bottom up, so it can't have a gap in it.
part proofs/plan

import ./cargo { Container, Tonnes }
import ./ship { Slot, Stack, stack_count }
import ./tanks { Ballast }

// What's aboard, by stack.
pub type Stowage = [List<Container>; stack_count]

pub type Plan {
  pub readonly cargo: List<Container>,  // every container, wherever it is
  pub readonly quay: List<Container>,   // those that have no slot yet, in loading order
  pub readonly stacks: Stowage,
  pub ballast: Ballast,
}
  // No container vanishes or appears twice.
  claim every box: Container {
    copies(@quay, box) + copies_aboard(@stacks, box) == copies(@cargo, box)
  }
  claim has_distinct_numbers(@cargo)
  // No stack is taller than the ship has room for.
  claim every stack in 0..stack_count { @stacks[stack].size <= ship.capacity(stack) }
  claim is_in_loading_order(@quay)

pub spec fn copies(boxes: [Container], box: Container) -> Int { boxes.count(each => each == box) }

pub spec fn copies_aboard(stacks: [List<Container>], box: Container) -> Int {
  stacks.sum(boxes => copies(boxes, box))
}

pub spec fn has_distinct_numbers(boxes: [Container]) -> Bool {
  every i in 0..boxes.size {
    every j in 0..i { boxes[i].number != boxes[j].number }
  }
}

// Whether these are the same containers for the same ports, whatever they weigh.
pub spec fn are_same_boxes(boxes: [Container], others: [Container]) -> Bool {
  boxes.size == others.size and every i, box in boxes {
    box.number == others[i].number and box.destination == others[i].destination
  }
}

// The last port's boxes come first, then the heaviest, and then the lowest number.
pub spec fn is_loaded_no_later(box: Container, other: Container) -> Bool {
  if box.destination != other.destination { return Int(box.destination) > Int(other.destination) }
  if box.tonnes != other.tonnes { box.tonnes > other.tonnes } else { box.number <= other.number }
}

pub spec fn is_in_loading_order(boxes: [Container]) -> Bool {
  every j in 0..boxes.size {
    every i in 0..j { is_loaded_no_later(boxes[i], boxes[j]) }
  }
}

// A container of the cargo is found exactly once, on the quay or aboard, and no other is found.
pub proof fn is_in_one_place(stowed: Plan, box: Container) {
  claim copies(stowed.quay, box) + copies_aboard(stowed.stacks, box) == Int(stowed.cargo.has(box))
}

pub data RepeatedNumber { number: cargo.Number }
pub type Refusal = not_on_quay | stack_full | empty_slot

// Returns a plan with all of the containers on the quay, and the tanks empty.
pub fn Plan.new(containers: [Container]) -> Plan {
  claim succeeds == has_distinct_numbers(containers)
  claim if succeeds {
    result.cargo == containers and result.quay.size == containers.size
  }

  claim if succeeds {
    every stack in 0..stack_count { result.stacks[stack].is_empty() }
  }

  for i, box in containers {
    if containers[..i].any(earlier => earlier.number == box.number) {
      fail RepeatedNumber { number: box.number }
    }
  }

  Plan {
    cargo: containers,
    quay: containers.sorted_by(box => box.loading_order()),
    stacks: [List<Container>(); stack_count],
    ballast: tanks.no_ballast,
  }
}

pub fn Plan.sample() -> Plan {
  Plan.new(cargo.sample()) catch _ { panic("the sample's numbers are all different") }
}

pub fn box_at(stacks: Stowage, slot: Slot) -> Container? { stacks[slot.stack].get(slot.height) }

pub fn tonnes(boxes: [Container]) -> Int { boxes.sum(box => box.tonnes) }

pub spec fn weight_limit(stack: Stack) -> Int {
  if ship.level_of(stack) is :hold { 75 } else { 50 }
}

pub fn is_overloaded(stacks: Stowage, stack: Stack) -> Bool {
  claim result == (stacks[stack].sum(box => box.tonnes) > weight_limit(stack))

  tonnes(stacks[stack]) > ship.max_tonnes(stack)
}

pub fn overloaded_stacks(stacks: Stowage) -> List<Stack> {
  claim every stack in 0..stack_count {
    result.has(stack) == (stacks[stack].sum(box => box.tonnes) > weight_limit(stack))
  }

  var found = List<Stack>()
  for stack in 0..stack_count {
    if is_overloaded(stacks, stack) { found.push(stack) }
  }

  found
}

// Returns the slot where the next box in a stack would land, or none if the stack is full.
pub fn Plan.free_slot(self, stack: Stack) -> Slot? {
  height = @stacks[stack].size
  if height < ship.capacity(stack) { Slot { stack, height } } else { none }
}

// Takes a box from the quay and puts it on top of a stack. That may overload the stack, since
// people learn by seeing their mistakes.
pub fn Plan.place(edit self, box: Container, stack: Stack) -> Slot {
  claim succeeds == ((old @quay).has(box) and (old @stacks)[stack].size < ship.capacity(stack))
  claim if fails { identical(self, old self) }
  claim @cargo == old @cargo
  claim if succeeds { @stacks[stack] == (old @stacks)[stack] + [box] }
  claim if succeeds { result == Slot { stack, height: (old @stacks)[stack].size } }
  claim if succeeds { box_at(@stacks, result) == box and not @quay.has(box) }
  claim if succeeds {
    (old @quay).find(box) is some(at) and @quay == (old @quay).without(at)
  }

  claim every other in 0..stack_count { other == stack or @stacks[other] == (old @stacks)[other] }

  proof is_in_one_place(self, box)
  index = @quay.find(box) else fail Refusal.not_on_quay
  slot = @free_slot(stack) else fail Refusal.stack_full
  @stacks[stack].push(@quay.remove(index))
  slot
}

// Puts a box back on the quay. Any that were above it come down by one.
pub fn Plan.lift(edit self, slot: Slot) -> Container {
  claim succeeds == (box_at(old @stacks, slot) is not none)
  claim if fails { identical(self, old self) }
  claim @cargo == old @cargo
  claim if succeeds { box_at(old @stacks, slot) == result and @quay.has(result) }

  // The rest of its stack keeps its order, and no other stack changes.
  claim if succeeds {
    @stacks[slot.stack]
      == (old @stacks)[slot.stack][..slot.height] + (old @stacks)[slot.stack][slot.height + 1..]
  }

  claim every other in 0..stack_count {
    other == slot.stack or @stacks[other] == (old @stacks)[other]
  }

  if box_at(@stacks, slot) is none { fail Refusal.empty_slot }
  box = @stacks[slot.stack].remove(slot.height)
  @quay.push(box)
  @quay.sort_by(each => each.loading_order())
  box
}

pub fn Plan.swap(edit self, first: Slot, second: Slot) {
  claim succeeds
    == (box_at(old @stacks, first) is not none and box_at(old @stacks, second) is not none)
  claim if fails { identical(self, old self) }
  claim @cargo == old @cargo and @quay == old @quay
  claim if succeeds {
    box_at(@stacks, first) == box_at(old @stacks, second)
      and box_at(@stacks, second) == box_at(old @stacks, first)
  }

  claim every other: Slot {
    other == first or other == second or box_at(@stacks, other) == box_at(old @stacks, other)
  }

  first_box = box_at(@stacks, first) else fail Refusal.empty_slot
  second_box = box_at(@stacks, second) else fail Refusal.empty_slot
  @stacks[first.stack][first.height] = second_box
  @stacks[second.stack][second.height] = first_box
}

// Whether this box has that weight in the later plan, and the cargo, the slots and the water are
// otherwise the same.
pub spec fn is_reweighed(earlier: Plan, later: Plan, box: Container, weight: Tonnes) -> Bool {
  later.stacks == earlier.stacks
    and later.ballast == earlier.ballast
    and later.cargo.size == earlier.cargo.size
    and every i, each in earlier.cargo {
      later.cargo[i] == if each == box { Container { ..box, tonnes: weight } } else { each }
    }
}

// Corrects the weight of a box on the quay, and returns the box as it now is.
pub fn Plan.reweigh(edit self, box: Container, weight: Tonnes) -> Container {
  claim succeeds == (old @quay).has(box)
  claim if fails { identical(self, old self) }
  claim if succeeds { is_reweighed(old self, self, box, weight) }
  claim if succeeds {
    result == Container { ..box, tonnes: weight } and @quay.has(result)
  }

  on_quay = @quay.find(box) else fail Refusal.not_on_quay
  in_cargo = @cargo.find(box) else panic("a box on the quay is part of the cargo")
  corrected = Container { ..box, tonnes: weight }
  @cargo[in_cargo] = corrected
  @quay[on_quay] = corrected
  @quay.sort_by(each => each.loading_order())
  corrected
}
