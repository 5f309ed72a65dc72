// The state of the interface, and what the user can do to it. Nothing here draws or saves.
import ./plan { Plan }
import ./ship { Bay, Row, Slot, Stack, Tier }

// The cursor goes anywhere in the cross section, even where the ship has no slot.
pub data Cursor { bay: Bay, row: Row, tier: Tier }

pub fn Cursor.slot(self) -> Slot? { ship.slot_at(@bay, @row, @tier) }
pub fn Cursor.stack(self) -> Stack { ship.stack_at(@bay, @row, ship.level_of_tier(@tier)) }

pub data App {
  plan: Plan,
  cursor: Cursor = Cursor { bay: 2, row: 2, tier: 0 },
  has_quit: Bool = false,
}

// The cursor stops at the edges of the ship.
pub fn App.move_cursor(edit self, bays: Int = 0, rows: Int = 0, tiers: Int = 0) {
  @cursor = Cursor {
    bay: (@cursor.bay + bays).clamp(0, ship.bay_count - 1),
    row: (@cursor.row + rows).clamp(0, ship.row_count - 1),
    tier: (@cursor.tier + tiers).clamp(0, ship.tier_count - 1),
  }
}
