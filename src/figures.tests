// These tests read the gauges and the table off the whole screen.
import ./app { App }
import ./helpers { Block, Load, load_at, plan_of_blocks, plan_with }
import ./keys { VoyageSteps, five_aft, four_aft }
import ./plan { Plan }
import ./scene
import ./screens { frame_after, leg_row, screen_after, trims_in_table }
import ./ship

test "trim, list and GM follow each box, on every leg" {
  expect screen_after(Plan.sample(), "").contains("Trim 0.78 m aft")
  screen = screen_after(plan_with([], [(:brora, 30)]), "1hh\r")
  expect screen.contains("GM   3.06 m") and screen.contains("Trim 0.65 m aft")
  expect screen.contains("List 1.0° port") and screen.contains("Within limits")
  expect leg_row(screen, "A Alder") == "3.07 0.65A 0.51A 1.1°P 0"
  expect leg_row(screen, "C Corran") == "3.16 0.51A 0.38A 0.0° 0"
}

// Alder's boxes in the bow balance Dunmere's in the stern, until they leave.
fn balanced_until_alder() -> Plan {
  aft = [1, 2, 2, 3, 4].map(row => (ship.stack_at(4, row, :hold), cargo.Port.dunmere))
  forward = [2, 3, 3].map(row => (ship.stack_at(0, row, :hold), cargo.Port.alder))
  plan_with((aft + forward).map(((stack, destination)) => Load { stack, destination, tonnes: 30 }))
}

test "the gauges show her as she sails, and as she arrives when she's arriving" {
  empty = screen_after(Plan.sample(), "")
  expect empty.contains("GM   3.13 m ") and empty.contains("Trim 0.78 m aft ")
  expect screen_after(Plan.sample(), four_aft).contains("Trim 1.27 m aft! ")
  for steps, trim in ["1.00 m aft", "0.87 m aft", "1.27 m aft!", "1.14 m aft"] {
    expect screen_after(balanced_until_alder(), "v".repeat(steps)).contains("Trim {trim} ")
  }
}

test "after the last call, the gauges show her empty, with the fuel that she arrived with" {
  screen = screen_after(balanced_until_alder(), "v".repeat(8))
  expect screen.contains("GM   3.17 m ") and screen.contains("Trim 0.25 m aft ")
}

test "the gauges count each leg's own water, and after Dunmere she keeps what she arrived with" {
  var stowed = helpers.ballasted(Plan.sample(), :alder, [100, 0, 0, 0])
  stowed = helpers.ballasted(stowed, :brora, [40, 0, 0, 30])
  stowed = helpers.ballasted(stowed, :dunmere, [0, 0, 0, 50])
  for (steps, trim) in [
    (0, "0.18"),
    (1, "0.05"),
    (2, "0.59"),
    (4, "0.51"),
    (7, "0.55"),
    (8, "0.55"),
  ] {
    expect screen_after(stowed, "v".repeat(steps)).contains("Trim {trim} m aft ")
  }
}

test "the table gives each leg's trim as she sails and then as she arrives, under its own heading" {
  screen = screen_after(Plan.sample(), "")
  expect trims_in_table(screen) == ["0.78A 0.65A", "0.65A 0.51A", "0.51A 0.38A", "0.38A 0.25A"]
  expect leg_row(screen, "A Alder").starts_with("3.14 ")
  expect leg_row(screen, "Leg to") == "GM Dep.trim Arr.trim List Lifts"
  expect leg_row(screen_after(Plan.sample(), "", (116, 24)), "Leg to")
    == "GM Departure trim Arrival trim List Extra lifts"
}

test "each trim in the table has its own flag" {
  expect trims_in_table(screen_after(Plan.sample(), four_aft))[0] == "1.27A! 1.14A"
  expect trims_in_table(screen_after(Plan.sample(), "{four_aft}s\r"))[0] == "1.15A 1.02A"
  expect trims_in_table(screen_after(Plan.sample(), five_aft))[..2]
    == ["1.38A! 1.24A!", "1.24A! 1.11A"]

  screen = screen_after(balanced_until_alder(), "")
  expect screen.contains("OUTSIDE LIMITS") and screen.contains("On the leg to Brora, she's too")
  expect trims_in_table(screen)[1] == "1.27A! 1.14A"
}

test "the table counts each port's extra lifts" {
  stowed = plan_with([load_at(2, :hold, :brora, 9), load_at(1, :deck, :dunmere, 9)])
  expect leg_row(screen_after(stowed, ""), "B Brora").ends_with(" 1")
}

// Returns a new plan, with the boxes at the top of its load list placed in these stacks.
fn sample_in(stacks: [ship.Stack]) -> Plan {
  var stowed = Plan.sample()
  for stack in stacks { _ = stowed.place(stowed.quay[0], stack) }
  stowed
}

// Fills bays 10, 06, 14 and 02 with this many boxes, tier by tier and from port to starboard.
fn from_the_middle(count: Size) -> Plan {
  slots = [2, 1, 3, 0].flat_map(
    bay => ship.all_slots()
      .filter(slot => ship.bay_of(slot.stack) == bay)
      .sorted_by(slot => slot.tier())
  )
  sample_in(slots.first_items(count).map(slot => slot.stack))
}

// Puts boxes on deck in one row, with a count for each bay.
fn along_the_deck(row: ship.Row, counts: [Size; ship.bay_count]) -> Plan {
  var stacks = List<ship.Stack>()
  for bay, count in counts { stacks.grow_by(count, ship.stack_at(bay, row, :deck)) }
  sample_in(stacks)
}

fn lists_in_table(screen: Str) -> List<Text> {
  cargo.Port.all.map(leg => {
    row = leg_row(screen, "{leg.letter} {leg.title}")
    row.words().get(3) else panic("{row} has no list")
  })
}

test "a top-heavy ship's list has no figure, on the legs where it's beyond 15°" {
  screen = screen_after(from_the_middle(113), "1hhkk")
  expect screen.contains("02-06-06 #123")
  expect screen.contains("List >15° port! ")
  expect leg_row(screen, "A Alder").starts_with("0.02! 0.09A 0.05F >15°P! ")
  expect leg_row(screen, "B Brora").starts_with("0.73 0.34F! 0.48F! 5.8°P! ")
}

test "with almost no GM left, the list stays clear of the trim" {
  screen = screen_after(from_the_middle(118), "1lllkk")
  expect screen.contains("02-05-06 #128")
  expect leg_row(screen, "A Alder").starts_with("0.00! 0.12F 0.25F >15°P! ")
  expect screen.contains("On the leg to Alder, GM is too low. Move weight down into the holds.")
}

test "a ship that can't stay upright capsizes on the gauge, and keels in the table" {
  screen = screen_after(from_the_middle(119), "1hhkkk")
  expect screen.contains("02-06-82 #129")
  expect lists_in_table(screen)[0] == "keels!"

  // She has just enough fuel to stay upright as she sails.
  expect screen.contains("GM   0.02 m! ") and screen.contains("List >15° port! ")
  arriving = screen_after(from_the_middle(119), "v")
  expect arriving.contains("GM   -0.01 m! ") and arriving.contains("List capsizes! ")
}

test "15.0° is the largest list that has a figure, while planning and on the voyage" {
  stowed = along_the_deck(0, [2, 3, 3, 3, 2])
  screen = screen_after(stowed, "")
  expect screen.contains("List 14.6° port! ")
  expect lists_in_table(screen) == ["14.8°P!", "15.0°P!", ">15°P!", ">15°P!"]
  expect screen_after(stowed, "vvv").contains("List 15.0° port! ")
  expect screen_after(stowed, "vvvvv").contains("List >15° port! ")
}

test "a list beyond 15° to starboard says so" {
  screen = screen_after(along_the_deck(5, [2, 3, 3, 3, 3]), "")
  expect screen.contains("List >15° stbd! ")
  expect lists_in_table(screen) == [">15°S!", ">15°S!", ">15°S!", ">15°S!"]
}

// What the screen should say of a figure, on its gauge and in the table.
data Reading { on_gauge: Text, in_table: Text }

fn flagged(is_outside: Bool, on_gauge: Str, in_table: Str) -> Reading {
  flag = if is_outside { "!" } else { "" }
  Reading { on_gauge: on_gauge + flag, in_table: in_table + flag }
}

fn gm_reading(cm: Int) -> Reading {
  figure = (F64(cm) / 100.0).to_fixed(2)
  flagged(cm < 50, "{figure} m", figure)
}

fn trim_reading(cm: Int) -> Reading {
  figure = (F64(cm.abs()) / 100.0).to_fixed(2)
  (end, letter) = if cm < 0 { (" fwd", "F") } else if cm > 0 { (" aft", "A") } else { ("", "") }
  flagged(not -30 <= cm <= 120, "{figure} m{end}", "{figure}{letter}")
}

fn list_reading(tenths: Int?) -> Reading {
  angle = F64(tenths else return flagged(true, "capsizes", "keels")) / 10.0
  if angle < -15.0 { return flagged(true, ">15° port", ">15°P") }
  if angle > 15.0 { return flagged(true, ">15° stbd", ">15°S") }
  if angle == 0.0 { return flagged(false, "0.0°", "0.0°") }

  figure = angle.abs().to_fixed(1)
  (side, letter) = if angle < 0.0 { ("port", "P") } else { ("stbd", "S") }
  flagged(angle.abs() > 3.0, "{figure}° {side}", "{figure}°{letter}")
}

fn readings(condition: stability.Condition) -> [Reading; 3] {
  [
    gm_reading(condition.gm_cm),
    trim_reading(condition.trim_cm),
    list_reading(condition.list_tenths),
  ]
}

// Returns each number that has a degree sign, wherever it is on the screen.
fn angles_on(screen: Str) -> List<F64> {
  screen.words().filter_map(word => {
    (before, some(_)) = word.cut_text("°") else return none
    before.trim_prefix(">").to_float() else panic("{word} isn't one angle")
  })
}

// Checks that each figure can be read whole, with its flag, and with a space on either side.
fn expect_readable_figures(stowed: Plan, voyage_steps: Size, size: (Int, Int)) {
  var state = App { plan: stowed }
  screen = frame_after(edit state, "v".repeat(voyage_steps), size).text()
  expect angles_on(screen).all(angle => angle <= 15.0)

  [gm, trim, list] = readings(scene.of(state).condition)
  expect screen.contains(" GM   {gm.on_gauge} ") and screen.contains(" min 0.50")
  expect screen.contains(" Trim {trim.on_gauge} ") and screen.contains(" 0.30F–1.20A")
  expect screen.contains(" List {list.on_gauge} ") and screen.contains(" max 3.0°")

  for leg in cargo.Port.all {
    ends = stability.on_leg(stowed.stacks, stowed.ballast, leg)
    [gm_cell, trim_cell, list_cell] = readings(ends.arriving)
    cells = [gm_cell, trim_reading(ends.sailing.trim_cm), trim_cell, list_cell].map(
      reading => reading.in_table
    )
    expect leg_row(screen, "{leg.letter} {leg.title}")
      == "{cells.join(" ")} {voyage.extra_lifts(stowed.stacks, leg)}"
  }
}

test "however she's stowed, every figure can be read, and no list is beyond 15°" (
  blocks: List<Block>,
  ballast: tanks.Ballast?,
  steps: VoyageSteps,
  wider: u8,
  taller: u8,
) {
  set_time_limit(120s)
  var stowed = plan_of_blocks(blocks)
  stowed.ballast = ballast else tanks.no_ballast
  expect_readable_figures(stowed, steps, (80 + Int(wider), 24 + taller / 6))
}

// Fills both the hold and the deck with the heaviest boxes.
fn brimful(bays: (ship.Bay, ship.Bay), rows: (ship.Row, ship.Row)) -> Plan {
  plan_of_blocks(ship.Level.all.map(level => Block { bays, rows, level }))
}

test "the widest figures can be read, on both sides of each size where the layout changes" {
  set_time_limit(120s)
  stowed = each(
    brimful((0, 2), (0, 5)),  // the most trim by the head
    brimful((3, 4), (0, 5)),  // the most by the stern
    brimful((0, 4), (0, 2)),
    brimful((0, 4), (3, 5)),
    plan_of_blocks([Block { bays: (0, 4), rows: (0, 5), level: :deck }]),  // a GM far below zero
    from_the_middle(118),
    along_the_deck(0, [2, 3, 3, 3, 2]),
    plan_with(ship.all_slots().map(slot => Load {  // over a hundred extra lifts at Alder
      stack: slot.stack,
      destination: if slot.height == 0 { :alder } else { :dunmere },
    })),
  )

  for columns in [80, 115, 116, 175, 176, 400] {
    for rows in [24, 31, 32, 39, 40, 100] { expect_readable_figures(stowed, 0, (columns, rows)) }
  }
}
