// Lemmas about where a plan's containers are, for the proof that a saved plan reopens.
part of plan

// A box that's aboard is part of the cargo, isn't on the quay, and is in no other slot.
pub proof fn is_only_in(stowed: Plan, box: Container, slot: Slot) {
  require box_at(stowed.stacks, slot) == box
  claim stowed.cargo.has(box) and not stowed.quay.has(box)
  claim every other: Slot { other == slot or box_at(stowed.stacks, other) != box }
}

// A box of the cargo that's in no slot is on the quay.
pub proof fn waits_unless_aboard(stowed: Plan, box: Container) {
  require stowed.cargo.has(box), every slot: Slot { box_at(stowed.stacks, slot) != box }
  claim stowed.quay.has(box)

  is_in_one_place(stowed, box)
  prove every stack in 0..stack_count { copies(stowed.stacks[stack], box) == 0 } by {
    prove every height in 0..stowed.stacks[stack].size { stowed.stacks[stack][height] != box } by {
      is_not_in(stowed.stacks, box, Slot { stack, height })
    }
  }
}

// These two apply a fact about every slot to one of them.
proof fn is_not_in(stacks: Stowage, box: Container, slot: Slot) {
  require every each: Slot { box_at(stacks, each) != box }
  claim stacks[slot.stack].get(slot.height) != box
}

proof fn agree_at(first: Stowage, second: Stowage, slot: Slot) {
  require every each: Slot { box_at(first, each) == box_at(second, each) }
  claim first[slot.stack].get(slot.height) == second[slot.stack].get(slot.height)
}

// The cargo and the slots settle what's on the quay and its order, so a file needn't give those.
pub proof fn slots_settle_the_plan(first: Plan, second: Plan) {
  require first.cargo == second.cargo, first.ballast == second.ballast
  require every slot: Slot { box_at(first.stacks, slot) == box_at(second.stacks, slot) }
  claim first == second

  prove every stack in 0..stack_count { first.stacks[stack] == second.stacks[stack] } by {
    agree_at(first.stacks, second.stacks, Slot { stack, height: 0 })
    agree_at(first.stacks, second.stacks, Slot { stack, height: 1 })
    agree_at(first.stacks, second.stacks, Slot { stack, height: 2 })
  }

  prove is_permutation(first.quay, second.quay)

  permutation_sorted(first.quay, second.quay, (box, other) => not is_loaded_no_later(other, box))
}
