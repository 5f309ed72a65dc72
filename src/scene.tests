// These tests read the boxes and their marks off the pictures, at each stage of the voyage.
import ./helpers { Block, Load, overstowed, plan_with }
import ./keys { VoyageSteps }
import ./plan { Plan }
import ./screens { screen_after }

test "before sailing, a box that will be in the way is marked" {
  screen = screen_after(overstowed(), "kkkh")
  expect screen.contains("C12*") and screen.contains("D13*") and screen.contains("D14 ")
  expect screen.contains("shifted at A, C")
}

test "on arrival, the boxes that leave and those in their way are marked" {
  screen = screen_after(overstowed(), "v")
  expect screen.contains("A11↑") and screen.contains("C12*") and screen.contains("D13*")
  expect screen.contains("D14 ") and screen.count(" opens ") == 1
  expect screen.contains("1 box to discharge (↑). That takes 2 extra lifts")
  expect screen.contains("10-02-04 on top") and screen.contains("10-04-82 on cover")
  expect screen_after(overstowed(), "vvv").contains("0 boxes to discharge (↑), and nothing in")
}

test "after a call, its boxes have gone and the others have come down" {
  screen = screen_after(overstowed(), "vv")
  expect not screen.contains("A11") and screen.contains("[C12*]")
  expect screen.contains("1 box discharged, 2 shifted and put back (*), 3 still aboard.")
}

// What a crane finds after some steps of the voyage: the stacks, the numbers of the boxes that it
// has to shift, and the port whose boxes are about to leave.
data CraneView { stacks: List<List<cargo.Container>>, shifted: List<Int>, working: cargo.Port? }

fn crane_view(stowed: Plan, steps: VoyageSteps) -> CraneView {
  departure = stowed.stacks.map(boxes => boxes)
  var stacks = copy departure, all_shifted = List<Int>()
  for call in cargo.Port.all {
    arriving = copy stacks
    shifted = helpers.work_with_crane(edit stacks, call)
    if steps == 2 * Int(call) + 1 {
      return CraneView { stacks: arriving, shifted, working: call }
    }

    if steps == 2 * Int(call) + 2 { return CraneView { stacks, shifted, working: none } }
    all_shifted.extend(shifted)
  }

  CraneView { stacks: departure, shifted: all_shifted, working: none }
}

fn CraneView.mark(self, box: cargo.Container) -> Str? {
  if @shifted.has(box.number) { "*" } else if box.destination == @working { "↑" } else { none }
}

// What each slot in one tier of a bay should show, from port to starboard.
fn CraneView.tier(
  self,
  bay: ship.Bay,
  tier: ship.Tier,
  empty: Str,
  sign: fn(cargo.Container) -> Text,
) -> Text {
  var signs = ""
  for row in 0..ship.row_count {
    slot = ship.slot_at(bay, row, tier) else continue
    signs.add(@stacks[slot.stack].get(slot.height).map(box => sign(box)) else empty)
  }

  signs
}

// Leaves out the hull, the cursor, the units and the spaces.
fn signs_in(cells: [Char]) -> Text {
  cells.filter(cell => "ABCD0123456789*↑·!".contains("{cell}")).map(cell => "{cell}").join("")
}

test "both pictures show each box in its slot, and mark just those that a crane would shift" (
  loads: List<Load>,
  blocks: List<Block>,
  steps: VoyageSteps,
  bay: ship.Bay,
  wider: u8,
  taller: u8,
) {
  set_time_limit(120s)
  under = ship.all_slots().filter_map(slot => {
    block = try blocks.first_where(each => each.has(slot.stack) and slot.height == 0)
    Load { stack: slot.stack, destination: block.destination, tonnes: block.tonnes }
  })

  stowed = plan_with(under + loads.first_items(200))
  rows = 24 + taller / 6
  lines = screen_after(stowed, "{bay + 1}" + "v".repeat(steps), (80 + Int(wider), rows)).lines()
  split = lines[2].cut_text("Side view").0.char_count()
  found = crane_view(stowed, steps)
  for tier in 0..ship.tier_count {
    line = lines.find_where(each => each.starts_with(ship.tier_label(tier))) else panic("no tier")

    // A tall slot has its dot on a later line.
    expect signs_in(lines[line].char_list()[2..split]) == found.tier(
      bay,
      tier,
      if rows < 32 { "·" } else { "" },
      box => "{box.destination.letter}{box.tonnes}{found.mark(box) else ""}",
    )

    from_the_side = [0, 1, 2, 3, 4].map(
      each => found.tier(each, tier, "·", box => "{found.mark(box) else box.destination.letter}")
    )
    expect signs_in(lines[line - 2].char_list()[split..]) == from_the_side.join("")
  }

  for (level, limit) in [(ship.Level.hold, 75), (:deck, 50)] {
    line = lines.first_where(each => each.starts_with("≤{limit}t")) else panic("no weights")
    weights = [0, 1, 2, 3, 4, 5].map(row => {
      tonnes = found.stacks[ship.stack_at(bay, row, level)].sum(box => box.tonnes)
      "{tonnes}t{if tonnes > limit { "!" } else { "" }}"
    })

    expect line.words().list()[1..7].join(" ") == weights.join(" ")
  }
}
