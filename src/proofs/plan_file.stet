// The terms for plan_file's loops, and the lemmas that join writing to reading.
part of plan_file

spec fn comes_before(slot: Slot, stack: Int, height: Int) -> Bool {
  slot.stack < stack or (slot.stack == stack and slot.height < height)
}

// Whether the map has each entry's box under its label, and no other labels.
spec fn is_index_of(by_label: Map<Text, Container>, entries: [Entry]) -> Bool {
  every entry in entries {
    if entry.slot is some(label) { by_label.get(label) == entry.container() }
  }
    and every label: Text {
      if by_label.has(label) {
        any entry in entries { entry.slot == label }
      }
    }
}

// Whether the slots before this one hold the boxes that the file gives them, and the rest are
// empty.
spec fn is_loaded_up_to(
  stowed: Plan,
  listed: Map<Text, Container>,
  stack: Int,
  height: Int,
) -> Bool {
  every slot: Slot {
    plan.box_at(stowed.stacks, slot)
      == if slot.exists() and comes_before(slot, stack, height) {
        listed.get(slot.label())
      } else {
        none
      }
  }
}

// Whether `left` has the file's labels, without those of the slots before this one.
spec fn is_left_from(
  left: Map<Text, Container>,
  listed: Map<Text, Container>,
  stack: Int,
  height: Int,
) -> Bool {
  every label: Text {
    left.get(label)
      == if any slot: Slot {
        slot.exists() and comes_before(slot, stack, height) and slot.label() == label
      } {
        none
      } else {
        listed.get(label)
      }
  }
}

// A plan's entries keep the rules, and describe no other plan.
proof fn entries_reopen(entries: [Entry], stowed: Plan) {
  require describes(entries, stowed)
  claim keeps_the_rules(entries)
  claim every other: Plan {
    if describes(entries, other) and other.ballast == stowed.ballast { other == stowed }
  } by {
    describes_one_plan(entries, other, stowed)
  }

  prove every slot: Slot {
    is_taken(entries, slot) == (plan.box_at(stowed.stacks, slot) is not none)
  } by {
    if plan.box_at(stowed.stacks, slot) is some(box) { plan.is_only_in(stowed, box, slot) }
  }
}

proof fn describes_one_plan(entries: [Entry], first: Plan, second: Plan) {
  require describes(entries, first), describes(entries, second), first.ballast == second.ballast
  claim first == second

  plan.slots_settle_the_plan(first, second)
}

// The entries for some ballast describe no other.
proof fn water_reopens(entries: [TankEntry], ballast: Ballast) {
  require describes_water(entries, ballast)
  claim every other: Ballast {
    if describes_water(entries, other) { other == ballast }
  }
}
