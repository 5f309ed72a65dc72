// The made-up ship: where its slots are, and how much each stack may carry.
//
// She has five bays of six rows. Each row has one stack in the hold and one on deck, and each bay
// has two hatch covers, which span three rows each. All boxes are 40 feet long.

pub const name = "MV Halcyon"
pub const bay_count = 5
pub const row_count = 6
pub const hold_tiers = 3
pub const tier_count = 6
pub const stack_count = bay_count * row_count * 2

pub type Bay = Int where 0 <= it < bay_count    // from the bow
pub type Row = Int where 0 <= it < row_count    // from the port side
pub type Tier = Int where 0 <= it < tier_count  // from the bottom of the hold
pub type Stack = Int where 0 <= it < stack_count

pub table Level | max_tonnes: Int {
  hold          | 75
  deck          | 50
}

pub type Side = port | starboard
pub data Cover { bay: Bay, side: Side }

// A place for one box, with `height` boxes below it in its stack.
pub data Slot { stack: Stack, height: Size }

pub fn stack_at(bay: Bay, row: Row, level: Level) -> Stack {
  claim bay_of(result) == bay and row_of(result) == row and level_of(result) == level

  (bay * row_count + row) * 2 + Int(level)
}

pub fn bay_of(stack: Stack) -> Bay { stack / (2 * row_count) }
pub fn row_of(stack: Stack) -> Row { stack / 2 % row_count }

pub fn level_of(stack: Stack) -> Level {
  if stack % 2 == 0 { :hold } else { :deck }
}

pub fn level_of_tier(tier: Tier) -> Level {
  if tier < hold_tiers { :hold } else { :deck }
}

pub fn side_of(row: Row) -> Side {
  if row < row_count / 2 { :port } else { :starboard }
}

// Returns the hatch cover that a stack stands on or lies under.
pub fn cover_of(stack: Stack) -> Cover {
  Cover { bay: bay_of(stack), side: side_of(row_of(stack)) }
}

pub fn max_tonnes(stack: Stack) -> Int { level_of(stack).max_tonnes }

// The hull narrows toward the bow and the stern, so the outer stacks there start higher up.
pub table hold_floor(bay: Bay, row: Row) -> Tier {
  0      | 0 or 5 => 2
  0      | 1 or 4 => 1
  1 or 4 | 0 or 5 => 1
  _      | _      => 0
}

pub fn bottom_tier(stack: Stack) -> Tier {
  match level_of(stack) {
    :hold => hold_floor(bay_of(stack), row_of(stack))
    :deck => hold_tiers
  }
}

// Returns how many boxes a stack has room for. The first bay's deck is a tier lower than the
// others, so that the bridge can see ahead.
pub fn capacity(stack: Stack) -> Size {
  claim result >= 1 and bottom_tier(stack) + result <= tier_count
  claim if level_of(stack) is :hold { bottom_tier(stack) + result == hold_tiers }

  match level_of(stack) {
    :hold => hold_tiers - bottom_tier(stack)
    :deck => if bay_of(stack) == 0 { 2 } else { 3 }
  }
}

// Returns none where the ship has no slot.
pub fn slot_at(bay: Bay, row: Row, tier: Tier) -> Slot? {
  stack = stack_at(bay, row, level_of_tier(tier))
  height = tier - bottom_tier(stack)
  if 0 <= height < capacity(stack) { Slot { stack, height } } else { none }
}

pub fn Slot.tier(self) -> Tier { bottom_tier(@stack) + @height }

// Bays, rows and tiers are numbered as they are on real ships. Rows count outward from the middle,
// with the even ones to port, and the tiers on deck start at 82.
pub fn bay_label(bay: Bay) -> Text { (2 + 4 * bay).zero_pad(2) }
pub fn row_label(row: Row) -> Text { [6, 4, 2, 1, 3, 5][row].zero_pad(2) }
pub fn tier_label(tier: Tier) -> Text { [2, 4, 6, 82, 84, 86][tier].zero_pad(2) }

pub fn Slot.label(self) -> Text {
  "{bay_label(bay_of(@stack))}-{row_label(row_of(@stack))}-{tier_label(@tier())}"
}

pub spec fn Slot.exists(self) -> Bool { @height < capacity(@stack) }

pub proof fn labels_differ() {
  claim every first: Slot {
    every second: Slot {
      if first.exists() and second.exists() and first.label() == second.label() { first == second }
    }
  }
}

// Returns every slot, stack by stack, from the bottom up.
pub fn all_slots() -> List<Slot> {
  var slots = List<Slot>()
  for stack in 0..stack_count {
    for height in 0..capacity(stack) { slots.push(Slot { stack, height }) }
  }

  slots
}
