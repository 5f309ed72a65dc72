// Builds plans for the other tests, and has the slow models that several of them compare with.
import file_changes { Snapshot }
import ./cargo { Container, Port, Tonnes }
import ./plan { Plan }
import ./saving { Conflict, Saving }
import ./ship { Stack }
import ./stability
import ./tanks { Tank, Water }
import ./voyage

pub data Load { stack: Stack, destination: Port, tonnes: Tonnes = 10 }

// This is for bay 10, in the middle of the ship, unless it's given another.
pub fn load_at(
  row: ship.Row,
  level: ship.Level,
  destination: Port,
  tonnes: Tonnes = 10,
  bay: ship.Bay = 2,
) -> Load {
  Load { stack: ship.stack_at(bay, row, level), destination, tonnes }
}

// Returns a plan whose boxes are numbered from 1, and placed in order. A box whose stack is full
// stays on the quay, and so do those in `waiting`, whose numbers follow.
pub fn plan_with(loads: [Load], waiting: [(Port, Tonnes)] = []) -> Plan {
  kinds = loads.map(load => (load.destination, load.tonnes)) + waiting
  var boxes = List<Container>()
  for index, (destination, tonnes) in kinds {
    boxes.push(Container { number: index + 1, destination, tonnes })
  }

  var built = Plan.new(boxes)
  for index, load in loads {
    if built.free_slot(load.stack) is not none { _ = built.place(boxes[index], load.stack) }
  }

  built
}

// Returns loads that put this many boxes in every stack on one level.
pub fn layer(level: ship.Level, boxes: Size, destination: Port, tonnes: Tonnes) -> List<Load> {
  var loads = List<Load>()
  for stack in 0..ship.stack_count {
    if ship.level_of(stack) == level { loads.grow_by(boxes, Load { stack, destination, tonnes }) }
  }

  loads
}

// Sixty boxes for Alder, in tiers 82 and 84 of every row of every bay.
pub fn two_high_on_deck(tonnes: Tonnes) -> Plan { plan_with(layer(:deck, 2, :alder, tonnes)) }

// Three boxes in bay 18, and one of this weight in bay 14. With 20 t she sails right on her limit.
pub fn trimmed_by_the_stern(tonnes: Tonnes) -> Plan {
  plan_with([
    Load { stack: ship.stack_at(4, 2, :hold), destination: :dunmere, tonnes: 32 },
    Load { stack: ship.stack_at(4, 3, :hold), destination: :dunmere, tonnes: 30 },
    Load { stack: ship.stack_at(4, 4, :hold), destination: :dunmere, tonnes: 30 },
    Load { stack: ship.stack_at(3, 1, :hold), destination: :dunmere, tonnes },
  ])
}

// Fills the holds with 25 t boxes for Alder, and spreads this much more over the 30 stacks on deck.
// With 550 t there, she sails right on her load line.
pub fn deeply_laden(deck_tonnes: Int, waiting: [(Port, Tonnes)] = []) -> Plan {
  loads = ship.all_slots().filter(slot => slot.tier() <= ship.hold_tiers).map(slot => Load {
    stack: slot.stack,
    destination: :alder,
    tonnes: if ship.level_of(slot.stack) is :hold {
      25
    } else {
      (deck_tonnes + slot.stack / 2) / 30
    },
  })

  plan_with(loads, waiting)
}

// Alder's box is under one for Corran, and one for Dunmere stands on their hatch cover.
pub fn overstowed() -> Plan {
  plan_with([
    load_at(2, :hold, :alder, 11),
    load_at(2, :hold, :corran, 12),
    load_at(1, :deck, :dunmere, 13),
    load_at(3, :deck, :dunmere, 14),
  ])
}

// Fills every stack of one level, between two bays and between two rows. Boxes that are scattered
// at random balance each other, but a few of these put the ship far outside any of her limits.
pub data Block {
  bays: (ship.Bay, ship.Bay),
  rows: (ship.Row, ship.Row),
  level: ship.Level,
  destination: Port = :dunmere,
  tonnes: Tonnes = 32,
}

fn is_between(value: Int, ends: (Int, Int)) -> Bool {
  min(ends.0, ends.1) <= value <= max(ends.0, ends.1)
}

pub fn Block.has(self, stack: ship.Stack) -> Bool {
  ship.level_of(stack) == @level
    and is_between(ship.bay_of(stack), @bays)
    and is_between(ship.row_of(stack), @rows)
}

pub fn plan_of_blocks(blocks: [Block]) -> Plan {
  plan_with(ship.all_slots().filter_map(slot => {
    block = try blocks.first_where(each => each.has(slot.stack))
    Load { stack: slot.stack, destination: block.destination, tonnes: block.tonnes }
  }))
}

// The tonnes are for Fore, Port, Stbd and Aft.
pub fn water_of(tonnes: [Int; 4]) -> Water {
  var water = tanks.no_water
  for tank in Tank.all {
    water = water.with_tonnes(tank, tonnes[Int(tank)]) else panic("the tank can't hold that")
  }

  water
}

pub fn ballasted(take stowed: Plan, leg: Port, tonnes: [Int; 4]) -> Plan {
  stowed.ballast.set(leg, water_of(tonnes))
  stowed
}

// Tanks that are filled at random nearly always break a limit. This keeps the sides within 30 t of
// each other, and the ends too, so that there's often a safe slot.
pub fn roughly_level(take stowed: Plan, drawn: tanks.Ballast) -> Plan {
  for leg in Port.all {
    [fore, port, starboard, aft] =
      Tank.all.map(tank => drawn.on(leg).tonnes(tank)) else panic("there are four")
    stowed.ballast.set(leg, water_of([
      fore,
      port,
      starboard.clamp(port - 30, port + 30),
      aft.clamp(fore - 30, fore + 30),
    ]))
  }

  stowed
}

// Returns a file with no cargo, and an entry for each leg, tank and amount.
pub fn file_with_tanks(entries: [(Str, Str, Int)]) -> Text {
  listed = entries.map(
    ((leg, tank, tonnes)) => "\{\"leg\":\"{leg}\",\"tank\":\"{tank}\",\"tonnes\":{tonnes}}"
  )
  `{"containers":[],"ballast":[` + listed.join(",") + "]}"
}

// How saving stands once the file has been found gone.
pub fn conflict() -> Saving {
  :conflict(Clock.monotonic(), Conflict {
    found: Frozen.of(Snapshot { bytes: none }),
    has_changed_again: false,
  })
}

// The squares of how far each figure is toward its limit, at both ends of a leg. GM counts 20
// times.
pub fn nearness_to_limits(ends: stability.Ends) -> F64 {
  var total = 0.0
  for found in [ends.sailing, ends.arriving] {
    list = found.list_tenths else panic("she's upright")
    total += (F64(found.trim_cm - 45) / 75.0).powi(2) + (F64(list) / 30.0).powi(2)
    total += 20.0 * (50.0 / F64(found.gm_cm)).powi(2)
  }

  total
}

pub data SafeSlot { added_lifts: Int, nearness: F64 }

// Tries the box on every stack, and returns the slots that are safe.
pub fn safe_slots(stowed: Plan, box: Container) -> Map<ship.Slot, SafeSlot> {
  var safe = Map<ship.Slot, SafeSlot>()
  lifts_before = voyage.total_extra_lifts(stowed.stacks)
  for stack in 0..ship.stack_count {
    var trial = copy stowed
    slot = trial.place(box, stack) catch _ { continue }
    if plan.is_overloaded(trial.stacks, stack) { continue }
    if stability.first_fault(trial.stacks, trial.ballast) is not none { continue }
    legs = Port.all.map(leg => stability.on_leg(trial.stacks, trial.ballast, leg))
    safe[slot] = SafeSlot {
      added_lifts: voyage.total_extra_lifts(trial.stacks) - lifts_before,
      nearness: legs.map(ends => nearness_to_limits(ends)).sum(),
    }
  }

  safe
}

pub fn numbers(boxes: [Container]) -> List<Int> { boxes.map(box => Int(box.number)) }

// Returns the numbers of the boxes on the quay and aboard, in order.
pub fn numbers_found(searched: Plan) -> List<Int> {
  (numbers(searched.quay) + searched.stacks.flat_map(boxes => numbers(boxes))).sorted()
}

// Works a port as a crane would, one box at a time from the top, and returns the numbers of those
// that it had to set aside. Stacks are numbered by bay, then row, and then hold before deck.
pub fn work_with_crane(edit stacks: List<List<Container>>, port: Port) -> List<Int> {
  var set_aside = List<(Int, Container)>()
  for stack in 0..stacks.size {
    while stacks[stack].any(box => box.destination == port) {
      first_on_cover = stack / 6 * 6 + 1
      covering = if stack % 2 == 0 {
        [first_on_cover, first_on_cover + 2, first_on_cover + 4].first_where(
          on => stacks[on].size > 0
        )
      } else {
        none
      }

      from = covering else stack
      top = stacks[from].pop() else panic("the stack has a box")
      if top.destination != port { set_aside.push((from, top)) }
    }
  }

  for (stack, box) in set_aside.reversed() { stacks[stack].push(box) }
  set_aside.map(((_, box)) => Int(box.number)).sorted()
}
