// A plan as it's saved: JSON that lists every container, with its slot if it has one, and then the
// tanks that have water.
//
// People may edit these files, so a plan is read by placing its boxes one by one. That way no file
// can make a plan that the keys couldn't.
part proofs/plan_file

import json { Json }
import ./cargo { Container, Number, Port, Tonnes }
import ./plan { Plan }
import ./ship { Slot }
import ./tanks { Ballast, Tank }

data Entry { number: Number, destination: Port, tonnes: Tonnes, slot: Text? }
data TankEntry { leg: Port, tank: Tank, tonnes: Int }
data SavedPlan { containers: List<Entry>, ballast: List<TankEntry>? }

SavedPlan is Json { is_saved = true }

pub data Invalid { reason: LogLine }

fn Entry.container(self) -> Container {
  Container { number: @number, destination: @destination, tonnes: @tonnes }
}

spec fn Entry.is_in(self, slot: Slot) -> Bool { slot.exists() and @slot == slot.label() }

// Whether the entries list the plan's cargo, and give each box the slot that it's in, or none.
spec fn describes(entries: [Entry], stowed: Plan) -> Bool {
  entries.map(entry => entry.container()) == stowed.cargo
    and every entry in entries {
      entry.slot is none or any slot: Slot { entry.is_in(slot) }
    }
    and every entry in entries {
      every slot: Slot {
        entry.is_in(slot) == (plan.box_at(stowed.stacks, slot) == entry.container())
      }
    }
}

fn TankEntry.is_for(self, leg: Port, tank: Tank) -> Bool { @leg == leg and @tank == tank }
fn SavedPlan.tank_entries(self) -> List<TankEntry> { @ballast else [] }

// Whether each tank that's listed has that much water, and the others are empty.
spec fn describes_water(entries: [TankEntry], ballast: Ballast) -> Bool {
  every entry in entries { ballast.on(entry.leg).tonnes(entry.tank) == entry.tonnes }
    and every leg: Port {
      every tank: Tank {
        ballast.on(leg).tonnes(tank) == 0 or any entry in entries { entry.is_for(leg, tank) }
      }
    }
}

// Whether no tank is listed twice for a leg, or given an amount that the keys couldn't give it.
spec fn fits_the_tanks(entries: [TankEntry]) -> Bool {
  every j in 0..entries.size {
    tanks.can_hold(entries[j].tank, entries[j].tonnes)
      and every i in 0..j { not entries[i].is_for(entries[j].leg, entries[j].tank) }
  }
}

// Whether this text lists the plan's cargo and water, with each box where the plan has it. A
// byte-order mark doesn't count.
pub spec fn holds(source: [u8], stowed: Plan) -> Bool {
  any saved: SavedPlan {
    json.means_as_saved(json.unmarked(source), saved)
      and describes(saved.containers, stowed)
      and describes_water(saved.tank_entries(), stowed.ballast)
  }
}

spec fn shares_no_slot(entries: [Entry]) -> Bool {
  every j in 0..entries.size {
    every i in 0..j {
      entries[j].slot is none or entries[i].slot != entries[j].slot
    }
  }
}

// Whether no number is repeated, no slot is shared or unknown, and every box has one under it.
spec fn keeps_the_rules(entries: [Entry]) -> Bool {
  plan.has_distinct_numbers(entries.map(entry => entry.container()))
    and shares_no_slot(entries)
    and every entry in entries {
      entry.slot is none or any slot: Slot { entry.is_in(slot) }
    }
    and every slot: Slot {
      if slot.height > 0 and is_taken(entries, slot) {
        is_taken(entries, Slot { ..slot, height: slot.height - 1 })
      }
    }
}

spec fn is_taken(entries: [Entry], slot: Slot) -> Bool {
  any entry in entries { entry.is_in(slot) }
}

fn slots_by_container(stowed: Plan) -> Map<Container, Slot> {
  claim every box: Container {
    every slot: Slot {
      (result.get(box) == slot) == (plan.box_at(stowed.stacks, slot) == box)
    }
  }

  var slots = Map<Container, Slot>()
  for stack in 0..ship.stack_count {
    for height, box in stowed.stacks[stack] {
      invariant every each: Container {
        every slot: Slot {
          (slots.get(each) == slot)
            == (comes_before(slot, stack, height) and plan.box_at(stowed.stacks, slot) == each)
        }
      }

      proof plan.is_only_in(stowed, box, Slot { stack, height })
      slots[box] = Slot { stack, height }
    }
  }

  slots
}

fn entries_of(stowed: Plan) -> List<Entry> {
  claim describes(result, stowed)

  slots = slots_by_container(stowed)
  proof ship.labels_differ()
  stowed.cargo.map(box => Entry {
    number: box.number,
    destination: box.destination,
    tonnes: box.tonnes,
    slot: slots.get(box)?.label(),
  })
}

fn tank_entries_of(ballast: Ballast) -> List<TankEntry> {
  claim describes_water(result, ballast) and fits_the_tanks(result)

  var entries = List<TankEntry>()
  for leg in Port.all {
    for tank in Tank.all {
      tonnes = ballast.on(leg).tonnes(tank)
      if tonnes > 0 { entries.push(TankEntry { leg, tank, tonnes }) }
    }
  }

  entries
}

// Each container and each tank has a line of its own.
pub fn encode(stowed: Plan) -> Text {
  // It reopens as it was.
  claim decode(result) == stowed
  claim holds(result, stowed)

  filled = tank_entries_of(stowed.ballast)
  saved = SavedPlan {
    containers: entries_of(stowed),
    ballast: if filled.is_empty() { none } else { filled },
  }

  proof entries_reopen(saved.containers, stowed)
  proof water_reopens(saved.tank_entries(), stowed.ballast)
  one_line = json.encode(saved)
  lines =
    one_line.replace(`{"number"`, "\n  " + `{"number"`).replace(`{"leg"`, "\n  " + `{"leg"`) + "\n"

  // Nothing proves that the line breaks leave its meaning alone, so they're only kept if they do.
  if reads_as(lines, saved) { lines } else { one_line }
}

fn reads_as(text: Str, saved: SavedPlan) -> Bool {
  (json.decode_saved<SavedPlan>(text) catch _ { return false }) == saved
}

fn containers_by_label(entries: [Entry]) -> Map<Text, Container> {
  claim succeeds == shares_no_slot(entries)
  claim if succeeds { is_index_of(result, entries) }

  var by_label = Map<Text, Container>()
  for at, entry in entries {
    invariant shares_no_slot(entries[..at]) and is_index_of(by_label, entries[..at])

    label = entry.slot else continue
    if by_label.has(label) {
      fail Invalid { reason: "two containers are in slot {label}" }
    }

    by_label[label] = entry.container()
  }

  by_label
}

fn plan_of(entries: [Entry]) -> Plan {
  claim never panics
  claim succeeds == keeps_the_rules(entries)
  claim if succeeds { describes(entries, result) }

  var stowed = Plan.new(entries.map(entry => entry.container())) catch e {
    fail Invalid { reason: "container {e.number} is listed twice" }
  }

  var by_label = containers_by_label(entries)
  spec listed = by_label
  proof ship.labels_differ()
  for stack in 0..ship.stack_count {
    invariant stowed.cargo == entries.map(entry => entry.container())
    invariant is_loaded_up_to(stowed, listed, stack, 0)
    invariant is_left_from(by_label, listed, stack, 0)

    for height in 0..ship.capacity(stack) {
      invariant is_loaded_up_to(stowed, listed, stack, height)
      invariant is_left_from(by_label, listed, stack, height)

      slot = Slot { stack, height }
      box = by_label.swap_remove(slot.label()) else continue
      prove stowed.cargo.has(box)
      proof plan.waits_unless_aboard(stowed, box)
      prove stowed.stacks[stack].size <= height by {
        prove plan.box_at(stowed.stacks, slot) is none
      }

      landed = stowed.place(box, stack) catch _ { panic("each box and slot comes up once") }
      if landed != slot {
        fail Invalid { reason: "container {box.number} has nothing under it" }
      }
    }
  }

  if by_label.keys().first() is some(label) {
    fail Invalid { reason: "the ship has no slot {label}" }
  }

  stowed
}

fn ballast_of(entries: [TankEntry]) -> Ballast {
  claim never panics
  claim succeeds == fits_the_tanks(entries)
  claim if succeeds { describes_water(entries, result) }

  var ballast = tanks.no_ballast
  for at, entry in entries {
    TankEntry { leg, tank, tonnes } = entry
    if entries[..at].any(earlier => earlier.is_for(leg, tank)) {
      fail Invalid { reason: "the {tank.title} tank for {leg.title} is listed twice" }
    }

    water = ballast.on(leg).with_tonnes(tank, tonnes) else fail Invalid {
      reason: "the {tank.title} tank for {leg.title} takes 0 to {tank.max_tonnes} t in steps of {tanks.step_tonnes}, not {tonnes}",
    }

    ballast.set(leg, water)
  }

  ballast
}

pub fn decode(source: [u8]) -> Plan {
  // A file that opens has each container where it says.
  claim if succeeds {
    describes(json.decode_saved<SavedPlan>(source).containers, result) and holds(source, result)
  }

  // And each tank has the water that it says.
  claim if succeeds {
    describes_water(json.decode_saved<SavedPlan>(source).tank_entries(), result.ballast)
  }

  // It opens exactly if it's JSON of the right shape that keeps the rules.
  claim succeeds
    == (json.decode_saved<SavedPlan>(source) returns saved
      and keeps_the_rules(saved.containers)
      and fits_the_tanks(saved.tank_entries()))

  saved = json.decode_saved<SavedPlan>(source) catch e { fail Invalid { reason: "{e}" } }
  var stowed = plan_of(saved.containers)
  stowed.ballast = ballast_of(saved.tank_entries())
  stowed
}
