import ./cargo
import ./helpers { Block, Load, load_at, overstowed, plan_of_blocks, plan_with }
import ./keys { VoyageSteps, five_aft, four_aft, working_key }
import ./plan { Plan }
import ./screens { frame_after, leg_row, message_after, message_in, screen_after, trims_in_table }
import ./tanks

const up = "\x1b[A"
const right = "\x1b[C"

test "the screen says that it's for practice, at any size" {
  size = each((40, 10), (79, 24), (80, 24), (100, 32), (200, 60))
  expect screen_after(Plan.sample(), "", size).contains("FOR PRACTICE ONLY")
}

test "single keys change bays, and stop at the ends" {
  expect screen_after(Plan.sample(), "").contains("Bay 10")
  expect screen_after(Plan.sample(), "]]]]").contains("Bay 18")
  expect screen_after(Plan.sample(), "[").contains("Bay 06")
  expect screen_after(Plan.sample(), "1").contains("Bay 02")
}

test "a box shows its port and weight, and the cursor's brackets find it" {
  stowed = plan_with([load_at(3, :hold, :dunmere, 30), load_at(3, :hold, :brora, 12)])
  expect screen_after(stowed, right).contains("[D30 ]")
  expect screen_after(stowed, right + up).contains("[B12 ]")
  expect screen_after(stowed, "").contains("42t ")
}

test "boxes are colored by destination" {
  var state = App {
    plan: plan_with([load_at(0, :hold, :alder, 11), load_at(1, :hold, :corran, 22)]),
  }

  runs = frame_after(edit state, "").runs().flat_map(line => line)
  expect runs.first_where(run => run.text.contains("A11"))?.style.color
    == styles.bound_for(:alder).color
  expect runs.first_where(run => run.text.contains("C22"))?.style.color
    == styles.bound_for(:corran).color
}

test "an overloaded stack is flagged" {
  expect screen_after(plan_with(List.filled(2, load_at(0, :deck, :alder, 26))), "").contains("52t!")
}

test "keys place, lift and swap boxes" {
  expect screen_after(Plan.sample(), "\r")
    .contains("10-02-02 #401 (32 t for Dunmere), stack 32 of 75 t")
  expect screen_after(Plan.sample(), "n\r").contains("119 of 120 on the quay")
  expect screen_after(Plan.sample(), "\r ").contains("120 of 120 on the quay")
  expect screen_after(Plan.sample(), "\r\t\rxjx").contains("10-02-02 #301")
  expect screen_after(Plan.sample(), "\rx").contains("Swapping the box in 10-02-02")
  expect screen_after(Plan.sample(), "\rxll").contains("D32x")
}

test "the load list scrolls to the selected box" {
  expect screen_after(Plan.sample(), "n".repeat(200)).contains("▶  A  #130  4 t")
}

test "the side view shows the boxes of every bay, and flags an overloaded one" {
  stowed =
    plan_with(List.filled(2, load_at(1, :deck, :alder, 26)) + [load_at(2, :deck, :corran, 9)])

  screen = screen_after(stowed, "1")
  expect screen.contains("·AC···") and screen.contains("·A····")
  expect screen.contains("[02]") and screen.contains(" 10! ")
}

test "a fault on a later leg is flagged and explained before sailing" {
  screen = screen_after(
    plan_with([
      load_at(0, :hold, :corran, 32),
      load_at(0, :hold, :corran, 32),
      load_at(0, :deck, :corran, 32),
      load_at(5, :hold, :alder, 32),
    ]),
    "",
  )

  expect screen.contains("OUTSIDE LIMITS") and leg_row(screen, "B Brora").contains("°P!")
  expect screen.contains("On the leg to Brora, she lists too far to port.")
}

test "a ship that's only too deep at the stern as she sails is outside her limits" {
  screen = screen_after(Plan.sample(), four_aft)
  expect screen.contains("OUTSIDE LIMITS")
  expect screen.contains("On the leg to Alder, she's too deep at the stern. Move weight forward.")

  advised = screen_after(Plan.sample(), "{four_aft}s")
  expect advised.contains("Enter puts #405 in 02-") and advised.contains("trim ≤ 1.15 m")
  expect screen_after(Plan.sample(), "{four_aft}s\r").contains("Within limits")
}

test "no slot is suggested that would have her sail outside her trim limit" {
  expect screen_after(Plan.sample(), "{five_aft}s").contains("No slot is safe for #406")
  expect screen_after(Plan.sample(), "{five_aft}a").contains("115 of 120 on the quay")
}

test "she may sail right on her trim limit, but not with a tonne more" {
  (last, trims, verdict) =
    each((20, "1.20A 1.07A", "Within limits"), (21, "1.21A! 1.07A", "OUTSIDE LIMITS"))
  screen = screen_after(helpers.trimmed_by_the_stern(last), "")
  expect trims_in_table(screen)[0] == trims and screen.contains(verdict)
}

test "she may sail right on her load line, but not with a tonne more" {
  expect screen_after(helpers.deeply_laden(550), "").contains("Within limits")
  screen = screen_after(helpers.deeply_laden(551), "")
  expect screen.contains("OUTSIDE LIMITS")
  expect screen.contains(
    "On the leg to Alder, she's over her load line. Take off cargo or ballast."
  )
}

test "no slot is suggested that would put her over her load line" {
  expect screen_after(helpers.deeply_laden(540, [(:alder, 10)]), "s").contains("Enter puts")
  expect screen_after(helpers.deeply_laden(540, [(:alder, 11)]), "s").contains("No slot is safe")
}

test "an overloaded stack is named from any bay" {
  screen = screen_after(plan_with(List.filled(2, load_at(2, :deck, :alder, 26))), "5")
  expect screen.contains("The stack on deck in bay 10, row 02, is 2 t too heavy.")
}

test "before sailing, a box that will be in the way is marked" {
  screen = screen_after(overstowed(), "kkkh")
  expect screen.contains("C12*") and screen.contains("D13*") and screen.contains("D14 ")
  expect screen.contains("shifted at A, C")
}

test "on arrival, the boxes that leave and those in their way are marked" {
  screen = screen_after(overstowed(), "v")
  expect screen.contains("A11↑") and screen.contains("C12*") and screen.contains("D13*")
  expect screen.contains("D14 ") and screen.count(" opens ") == 1
  expect screen.contains("1 box to discharge (↑). That takes 2 extra lifts")
  expect screen.contains("10-02-04 on top") and screen.contains("10-04-82 on cover")
  expect screen_after(overstowed(), "vvv").contains("0 boxes to discharge (↑), and nothing in")
}

test "after a call, its boxes have gone and the others have come down" {
  screen = screen_after(overstowed(), "vv")
  expect not screen.contains("A11") and screen.contains("[C12*]")
  expect screen.contains("1 box discharged, 2 shifted and put back (*), 3 still aboard.")
}

test "the voyage stops at its ends, and leaves the plan as it was" {
  expect screen_after(overstowed(), "v".repeat(20)).contains("0 still aboard")
  expect screen_after(overstowed(), "v".repeat(20)).contains("3 extra lifts in all")
  expect screen_after(overstowed(), "vvbbb") == screen_after(overstowed(), "")
  expect screen_after(overstowed(), "vvv \x1b") == screen_after(overstowed(), "")
  expect screen_after(overstowed(), "v ").contains("The ship has sailed.")
}

test "the cursor scrolls a long list of boxes in the way" {
  var loads = List<Load>()
  for row in 0..ship.row_count {
    loads.extend([load_at(row, :hold, :alder, 9), load_at(row, :hold, :brora, 9)])
  }

  expect screen_after(plan_with(loads), "vhh").contains("In the way at Alder: 6 (1–4)")
  expect screen_after(plan_with(loads), "vlll").contains("In the way at Alder: 6 (3–6)")
}

test "s shows a slot and says why, and Enter takes it" {
  screen = screen_after(Plan.sample(), "s")
  expect screen.contains("[▒▒▒▒]") and screen.contains("120 of 120 on the quay")
  expect screen.contains(
    "Enter puts #401 in 06-02-02: no extra lifts, the steadiest of 60 such slots."
  )
  expect screen.contains("Stack 32 of 75 t. On every leg: GM ≥ 3.10 m, trim ≤ 0.71 m, list ≤ 0.3°.")
  expect screen_after(Plan.sample(), "s\r").contains("06-02-02 #401")
}

test "Enter puts the box that the explanation names in the slot that it names" (
  loads: List<Load>,
  waiting: List<(cargo.Port, cargo.Tonnes)>,
  moves: List<u8>,
) {
  set_time_limit(120s)
  var state = App {
    plan: plan_with(loads.first_items(150), waiting.first_items(5) + [(:brora, 9)]),
  }

  for move in moves.first_items(10) {
    controls.press(edit state, :char(Char("hjkl[]npx"[move % 9])))
  }

  before = state.plan
  advised = frame_after(edit state, "s").text()
  offer = advised.cut_text("Enter puts ").1 else {
    expect advised.contains("No slot is safe") and not advised.contains("▒")
    return
  }

  [box, "in", slot, ..] = offer.cut(':').0.words().list() else panic("{offer} names no slot")
  screen = frame_after(edit state, "\r").text()
  expect screen.contains("\n{slot} {box} (") and state.plan.quay.size == before.quay.size - 1
  expect stability.first_fault(state.plan.stacks, state.plan.ballast) is none
}

test "the bounds in an explanation are the worst figures at either end of any leg" (
  loads: List<Load>,
  port: cargo.Port,
  tonnes: cargo.Tonnes,
) {
  set_time_limit(120s)
  var state = App { plan: plan_with(loads.first_items(150), [(port, tonnes)]) }
  advised = frame_after(edit state, "s").text()
  if state.notice is some(:advised(offered, _)) and offered.slot is none { return }

  state.place()
  var gm = Int.max_value(), trim = 0, list = 0
  for leg in cargo.Port.all {
    ends = stability.on_leg(state.plan.stacks, state.plan.ballast, leg)
    for found in [ends.sailing, ends.arriving] {
      gm = min(gm, found.gm_cm)
      trim = max(trim, found.trim_cm.abs())
      list = max(list, (found.list_tenths else panic("she's upright")).abs())
    }
  }

  expect advised.contains(
    "GM ≥ {wording.meters(gm)} m, trim ≤ {wording.meters(trim)} m, list ≤ {wording.degrees(list)}."
  )
}

test "a does what s and Enter would do for each box in turn, until none has a slot" (
  loads: List<Load>,
  waiting: List<(cargo.Port, cargo.Tonnes)>,
) {
  set_time_limit(120s)
  start = plan_with(loads.first_items(60), waiting.first_items(4))
  var at_once = App { plan: start }, by_hand = App { plan: start }
  controls.press(edit at_once, :char('a'))
  loop {
    left = copy by_hand.plan.quay
    for box in left {
      by_hand.selected = by_hand.plan.quay.find(box) else panic("it hasn't had its turn")
      controls.press(edit by_hand, :char('s'))
      if by_hand.suggested_slot() is not none { controls.press(edit by_hand, :enter) }
    }

    if by_hand.plan.quay == left { break }
  }

  expect at_once.plan == by_hand.plan
}

test "a suggestion goes away when another box is selected" {
  expect not screen_after(Plan.sample(), "sn").contains("▒")
}

test "the explanation counts the stacks that were passed over" {
  stowed =
    plan_with([load_at(2, :hold, :alder, 5), load_at(3, :deck, :dunmere, 25)], [(:dunmere, 30)])

  // It would be in the way on top of Alder's box, and in the three stacks on that box's cover.
  expect screen_after(stowed, "s").contains("Stacks passed over: 1 overloaded, 4 with more lifts.")
}

test "if no slot is safe, it says so and says what to mend" {
  loads = List.filled(3, load_at(0, :hold, :dunmere, 25))
    + List.filled(3, load_at(1, :hold, :dunmere, 25))
    + List.filled(2, load_at(0, :deck, :dunmere, 25))
  stowed = plan_with(loads, [(:alder, 4)])
  screen = screen_after(stowed, "s")
  expect screen.contains("No slot is safe for #009") and not screen.contains("▒")
  expect screen.contains("Move weight to starboard.")
  expect screen_after(stowed, "a").contains("No box on the quay has a safe slot.")
}

test "a refusal that's owed to the limits mentions t" {
  key = each("s", "a")
  expect screen_after(Plan.sample(), "{five_aft}{key}").contains("press t for ballast")
  expect screen_after(helpers.deeply_laden(550, [(:alder, 4)]), key).contains("press t for ballast")
}

test "a refusal doesn't mention t if every stack is full or would be overloaded" {
  (top_tier, tonnes) = each((5, 4), (3, 20))
  loads = ship.all_slots()
    .filter(slot => slot.tier() <= top_tier)
    .map(slot => Load { stack: slot.stack, destination: :alder, tonnes })
  var state = App { plan: plan_with(loads, [(:alder, 32)]) }
  key = each("s", "a")
  expect not frame_after(edit state, key).text().contains("t for ballast")
  expect if key == "s" {
    state.notice is some(:advised(offered, _)) and offered.slot is none
  } else {
    state.notice is some(:refused(_))
  }
}

test "a loads the rest as one change" {
  stowed = plan_with([], [(:alder, 20), (:brora, 20), (:corran, 20)])
  expect screen_after(stowed, "a").contains("Placed 3 boxes in suggested slots.")
  expect screen_after(stowed, "au").contains("3 of 3 on the quay")
}

test "a also loads the boxes that only have a safe slot once later ones are aboard" {
  // Four of Alder's boxes make her list to port, and seven of Brora's have no slot at first.
  screen = screen_after(Plan.sample(), "\t\t\thh\r\rkkk\r]\ra")
  expect screen.contains("Placed 116 boxes in suggested slots.")
  expect screen.contains("All aboard.") and screen.contains("Within limits")
}

test "the key bar has room for t, and still shows the other keys" {
  expect screen_after(Plan.sample(), "").lines()[23]
    == "[ ] bay n p list Enter place Space lift x swap s suggest t tanks v sail ? help"
  expect screen_after(Plan.sample(), "", (94, 24)).contains("t tanks  v sail  ? help  q quit")
}

test "the help fits the smallest screen, and the key that closes it does nothing else" {
  screen = screen_after(Plan.sample(), "?")
  expect screen.contains("Move around the bay") and screen.contains("Never use it for real cargo.")
  expect screen.contains("FOR PRACTICE ONLY")
  expect screen_after(Plan.sample(), "?\r") == screen_after(Plan.sample(), "")
}

test "the help explains the lists that have no figure" {
  expect screen_after(Plan.sample(), "?")
    .contains(">15°, keels      Leans too far for the model to measure, can't stay upright")
}

test "the help says which moment the gauges and the table are for" {
  screen = screen_after(Plan.sample(), "?")
  expect screen.contains(
    "Gauges           As she sails on the next leg. If arriving, as she arrives"
  )
  expect screen.contains("Table            Trim at departure, then arrival. GM and list on arrival")
}

test "a screen that's too small for the plan takes no changes, but can be quit" {
  var state = App { plan: Plan.sample() }
  expect frame_after(edit state, "\raq", (79, 24)).text().contains("Enlarge the terminal")
  expect state.plan == Plan.sample() and state.request == :quit
}

test "q quits a screen that was made too small while the help was open" {
  var state = App { plan: Plan.sample() }
  _ = frame_after(edit state, "?")
  expect frame_after(edit state, "q", (79, 24)).text().contains("press q to quit")
  expect state.request == :quit
}

test "any keys at any size keep every container, and the practice label" (
  loads: List<Load>,
  choices: List<u8>,
  wider: u8,
  taller: u8,
) {
  set_time_limit(120s)
  start = plan_with(loads.first_items(40), [(:alder, 32), (:corran, 18), (:dunmere, 4)])
  var state = App { plan: start }
  for choice in choices.first_items(40) {
    frame = frame_after(edit state, working_key(choice), (80 + Int(wider), 24 + taller / 6))
    expect frame.text().contains("FOR PRACTICE ONLY")
    expect helpers.numbers_found(state.plan) == helpers.numbers(start.cargo)
  }

  while not state.past.is_empty() { state.undo() }
  expect state.plan == start
}

test "whatever was on show, a screen that's too small quits as it says, and keeps the plan" (
  choices: List<u8>,
  is_saved: Bool,
) {
  set_time_limit(120s)
  var state = App {
    plan: plan_with([], [(:alder, 32), (:dunmere, 4)]),
    saving: if is_saved { :saved } else { helpers.conflict() },
  }

  for choice in choices.first_items(10) {
    _ = frame_after(edit state, working_key(choice))
    for key in ["q", "Q", "W", "\r"] {
      var shrunk = copy state
      _ = frame_after(edit shrunk, key, (79, 24))
      expect shrunk.has_quit == (key == "Q") and shrunk.plan == state.plan
      expect shrunk.request == if key == "q" { :quit } else { state.request }
    }
  }
}

test "the warning that W will replace another program's file is on show after any key" (
  loads: List<Load>,
  choices: List<u8>,
) {
  set_time_limit(120s)
  start = plan_with(loads.first_items(150), [(:alder, 32), (:dunmere, 4)])
  var state = App { plan: start, saving: helpers.conflict() }
  for choice in choices.first_items(20) {
    screen = frame_after(edit state, working_key(choice)).text()

    // The key that closes the help does nothing else.
    expect state.shows_help
      or screen.contains(
        "Another program changed the file. Press Shift-W to replace it with this plan."
      )
  }
}

test "the voyage accounts for the boxes that never had a slot" {
  expect screen_after(Plan.sample(), "\rvv", (160, 24)).contains("She left 119 boxes on the quay.")
}

test "the suggestions load the whole sample within limits, with no extra lifts" {
  screen = screen_after(Plan.sample(), "a")
  expect screen.contains("0 of 120 on the quay") and screen.contains("Placed 120 boxes")
  expect screen.contains("Within limits")
  expect leg_row(screen, "A Alder") == "0.57 0.55A 0.42A 0.1°P 0"
  expect cargo.Port.all.all(leg => leg_row(screen, "{leg.letter} {leg.title}").ends_with(" 0"))
}

// What a crane finds after some steps of the voyage: the stacks, the numbers of the boxes that it
// has to shift, and the port whose boxes are about to leave.
data CraneView { stacks: List<List<cargo.Container>>, shifted: List<Int>, working: cargo.Port? }

fn crane_view(stowed: Plan, steps: VoyageSteps) -> CraneView {
  departure = stowed.stacks.map(boxes => boxes)
  var stacks = copy departure, all_shifted = List<Int>()
  for call in cargo.Port.all {
    arriving = copy stacks
    shifted = helpers.work_with_crane(edit stacks, call)
    if steps == 2 * Int(call) + 1 {
      return CraneView { stacks: arriving, shifted, working: call }
    }

    if steps == 2 * Int(call) + 2 { return CraneView { stacks, shifted, working: none } }
    all_shifted.extend(shifted)
  }

  CraneView { stacks: departure, shifted: all_shifted, working: none }
}

fn CraneView.mark(self, box: cargo.Container) -> Str? {
  if @shifted.has(box.number) { "*" } else if box.destination == @working { "↑" } else { none }
}

// What each slot in one tier of a bay should show, from port to starboard.
fn CraneView.tier(
  self,
  bay: ship.Bay,
  tier: ship.Tier,
  empty: Str,
  sign: fn(cargo.Container) -> Text,
) -> Text {
  var signs = ""
  for row in 0..ship.row_count {
    slot = ship.slot_at(bay, row, tier) else continue
    signs.add(@stacks[slot.stack].get(slot.height).map(box => sign(box)) else empty)
  }

  signs
}

// Leaves out the hull, the cursor, the units and the spaces.
fn signs_in(cells: [Char]) -> Text {
  cells.filter(cell => "ABCD0123456789*↑·!".contains("{cell}")).map(cell => "{cell}").join("")
}

test "both pictures show each box in its slot, and mark just those that a crane would shift" (
  loads: List<Load>,
  blocks: List<Block>,
  steps: VoyageSteps,
  bay: ship.Bay,
  wider: u8,
  taller: u8,
) {
  set_time_limit(120s)
  under = ship.all_slots().filter_map(slot => {
    block = try blocks.first_where(each => each.has(slot.stack) and slot.height == 0)
    Load { stack: slot.stack, destination: block.destination, tonnes: block.tonnes }
  })

  stowed = plan_with(under + loads.first_items(200))
  rows = 24 + taller / 6
  lines = screen_after(stowed, "{bay + 1}" + "v".repeat(steps), (80 + Int(wider), rows)).lines()
  split = lines[2].cut_text("Side view").0.char_count()
  found = crane_view(stowed, steps)
  for tier in 0..ship.tier_count {
    line = lines.find_where(each => each.starts_with(ship.tier_label(tier))) else panic("no tier")

    // A tall slot has its dot on a later line.
    expect signs_in(lines[line].char_list()[2..split]) == found.tier(
      bay,
      tier,
      if rows < 32 { "·" } else { "" },
      box => "{box.destination.letter}{box.tonnes}{found.mark(box) else ""}",
    )

    from_the_side = [0, 1, 2, 3, 4].map(
      each => found.tier(each, tier, "·", box => "{found.mark(box) else box.destination.letter}")
    )
    expect signs_in(lines[line - 2].char_list()[split..]) == from_the_side.join("")
  }

  for (level, limit) in [(ship.Level.hold, 75), (:deck, 50)] {
    line = lines.first_where(each => each.starts_with("≤{limit}t")) else panic("no weights")
    weights = [0, 1, 2, 3, 4, 5].map(row => {
      tonnes = found.stacks[ship.stack_at(bay, row, level)].sum(box => box.tonnes)
      "{tonnes}t{if tonnes > limit { "!" } else { "" }}"
    })

    expect line.words().list()[1..7].join(" ") == weights.join(" ")
  }
}

test "the warning is about the leg on the gauges if that's outside a limit, or else the first" {
  alder = "On the leg to Alder, she lists too far to port. Move weight to starboard."
  dunmere = "On the leg to Dunmere, she lists too far to starboard. Move weight to port."
  var state = App { plan: Plan.sample() }
  screen = frame_after(edit state, "tlfjjjlf").text()
  expect screen.contains("List 4.7° stbd!") and screen.contains(dunmere)
  for key in "kvvvvv".chars { expect message_after(edit state, "{key}").has(alder) }
  for _ in 0..2 { expect message_after(edit state, "v").has(dunmere) }
}

test "a list that's flagged after Dunmere is explained, though she's within limits" {
  var state = App { plan: Plan.sample() }
  expect message_after(edit state, "lll\r\rh\r\rtlfjfjfjfvvvvvvv")[1..] == ["", ""]

  screen = frame_after(edit state, "v").text()
  expect screen.contains("List 4.7° port!") and screen.contains("Within limits")
  expect message_after(edit state, "") == [
    "After Dunmere: 4 boxes discharged, 0 shifted and put back (*), 0 still aboard.",
    "The voyage took 0 extra lifts in all. She left 116 boxes on the quay.",
    "Now that she's empty, she lists too far to port. Pump out ballast.",
  ]
}

test "a trim that's flagged after Dunmere is explained" {
  screen = screen_after(Plan.sample(), "5\rl\rtjjjfvvvvvvvv")
  expect screen.contains("Trim 0.36 m fwd!")
  expect screen.contains("Now that she's empty, she's too deep at the bow. Pump out ballast.")
}

test "a gauge that's flagged after Dunmere comes ahead of any leg" {
  expect screen_after(Plan.sample(), "tlfjjjlfkvvvvvvvv")
    .contains("Now that she's empty, she lists too far to starboard. Pump out ballast.")
}

test "however she's stowed and ballasted, the warning is about the gauges' leg if that's at fault" (
  blocks: List<Block>,
  ballast: tanks.Ballast,
) {
  set_time_limit(120s)
  var stowed = plan_of_blocks(blocks.first_items(3))
  stowed.ballast = ballast
  at_fault = cargo.Port.all.filter(
    leg => stability.on_leg(stowed.stacks, ballast, leg).both().any(end => end.fault() is not none)
  )

  for leg in cargo.Port.all {
    named = if at_fault.has(leg) { leg } else { at_fault.first() else return }
    sailing = "vv".repeat(Int(leg))
    for keys in [sailing, "{sailing}v", "t" + "j".repeat(Int(leg))] {
      screen = screen_after(stowed, keys)
      expect screen.contains("On the leg to {named.title}, ")
      for (flag, harm) in [
        (" fwd!", "forward"),
        (" aft!", "aft"),
        (" port!", "to port"),
        (" stbd!", "to starboard"),
      ] {
        expect not (screen.contains(flag) and screen.contains("Move weight {harm}."))
      }
    }
  }
}

// In the order that a warning takes them. An empty ship has too much GM for that to be flagged.
const flags_and_faults = [
  (" fwd!", "she's too deep at the bow."),
  (" aft!", "she's too deep at the stern."),
  (" port!", "she lists too far to port."),
  (" stbd!", "she lists too far to starboard."),
]

test "at every stage a flagged gauge has a warning, which after Dunmere names its fault" (
  blocks: List<Block>,
  ballast: tanks.Ballast,
) {
  set_time_limit(120s)
  var state = App { plan: plan_of_blocks(blocks.first_items(3)) }
  state.plan.ballast = ballast
  is_within_limits = frame_after(edit state, "").text().contains("Within limits")
  for steps in 1..=8 {
    screen = frame_after(edit state, "v").text()
    lines = screen.lines()
    (gauges, message) = (lines[11..14].join("\n"), message_in(screen).join("\n"))
    expect lines[1].contains("Within limits") == is_within_limits
    flagged_fault = flags_and_faults.first_where(((flag, _)) => gauges.contains(flag))
    if steps == 8 and flagged_fault is some((_, fault)) {
      expect message.ends_with("\nNow that she's empty, {fault} Pump out ballast.")
    } else {
      expect not message.contains("Now that she's empty")
      expect flagged_fault is none or message.contains("\nOn the leg to ")
    }
  }
}

test "a leg that's outside a limit comes ahead of an overloaded stack" {
  stack = "The stack on deck in bay 10, row 02, is 12 t too heavy."
  var state = App { plan: Plan.sample() }
  expect message_after(edit state, "kkk\r\r")[1] == stack
  expect message_after(edit state, "tjjlft")[1..]
    == ["On the leg to Corran, she lists too far to port. Move weight to starboard.", ""]
  expect message_after(edit state, "u")[1] == stack
}
