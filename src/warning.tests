import ./cargo
import ./helpers { Block, Load, load_at, plan_of_blocks, plan_with }
import ./keys { working_key }
import ./plan { Plan }
import ./screens { frame_after, leg_row, message_after, message_in, screen_after }
import ./tanks

test "the warning that W will replace another program's file is on show after any key" (
  loads: List<Load>,
  choices: List<u8>,
) {
  set_time_limit(120s)
  start = plan_with(loads.first_items(150), [(:alder, 32), (:dunmere, 4)])
  var state = App { plan: start, saving: helpers.conflict() }
  for choice in choices.first_items(20) {
    screen = frame_after(edit state, working_key(choice)).text()

    // The key that closes the help does nothing else.
    expect state.shows_help
      or screen.contains(
        "Another program changed the file. Press Shift-W to replace it with this plan."
      )
  }
}

test "the warning is about the leg on the gauges if that's outside a limit, or else the first" {
  alder = "On the leg to Alder, she lists too far to port. Move weight to starboard."
  dunmere = "On the leg to Dunmere, she lists too far to starboard. Move weight to port."
  var state = App { plan: Plan.sample() }
  screen = frame_after(edit state, "tlfjjjlf").text()
  expect screen.contains("List 4.7° stbd!") and screen.contains(dunmere)
  for key in "kvvvvv".chars { expect message_after(edit state, "{key}").has(alder) }
  for _ in 0..2 { expect message_after(edit state, "v").has(dunmere) }
}

test "a fault on a later leg is flagged and explained before sailing" {
  screen = screen_after(
    plan_with([
      load_at(0, :hold, :corran, 32),
      load_at(0, :hold, :corran, 32),
      load_at(0, :deck, :corran, 32),
      load_at(5, :hold, :alder, 32),
    ]),
    "",
  )

  expect screen.contains("OUTSIDE LIMITS") and leg_row(screen, "B Brora").contains("°P!")
  expect screen.contains("On the leg to Brora, she lists too far to port.")
}

test "however she's stowed and ballasted, the warning is about the gauges' leg if that's at fault" (
  blocks: List<Block>,
  ballast: tanks.Ballast,
) {
  set_time_limit(120s)
  var stowed = plan_of_blocks(blocks.first_items(3))
  stowed.ballast = ballast
  at_fault = cargo.Port.all.filter(
    leg => stability.on_leg(stowed.stacks, ballast, leg).both().any(end => end.fault() is not none)
  )

  for leg in cargo.Port.all {
    named = if at_fault.has(leg) { leg } else { at_fault.first() else return }
    sailing = "vv".repeat(Int(leg))
    for keys in [sailing, "{sailing}v", "t" + "j".repeat(Int(leg))] {
      screen = screen_after(stowed, keys)
      expect screen.contains("On the leg to {named.title}, ")
      for (flag, harm) in [
        (" fwd!", "forward"),
        (" aft!", "aft"),
        (" port!", "to port"),
        (" stbd!", "to starboard"),
      ] {
        expect not (screen.contains(flag) and screen.contains("Move weight {harm}."))
      }
    }
  }
}

test "an overloaded stack is named from any bay" {
  screen = screen_after(plan_with(List.filled(2, load_at(2, :deck, :alder, 26))), "5")
  expect screen.contains("The stack on deck in bay 10, row 02, is 2 t too heavy.")
}

test "a leg that's outside a limit comes ahead of an overloaded stack" {
  stack = "The stack on deck in bay 10, row 02, is 12 t too heavy."
  var state = App { plan: Plan.sample() }
  expect message_after(edit state, "kkk\r\r")[1] == stack
  expect message_after(edit state, "tjjlft")[1..]
    == ["On the leg to Corran, she lists too far to port. Move weight to starboard.", ""]
  expect message_after(edit state, "u")[1] == stack
}

// After Dunmere

test "a list that's flagged after Dunmere is explained, though she's within limits" {
  var state = App { plan: Plan.sample() }
  expect message_after(edit state, "lll\r\rh\r\rtlfjfjfjfvvvvvvv")[1..] == ["", ""]

  screen = frame_after(edit state, "v").text()
  expect screen.contains("List 4.7° port!") and screen.contains("Within limits")
  expect message_after(edit state, "") == [
    "After Dunmere: 4 boxes discharged, 0 shifted and put back (*), 0 still aboard.",
    "The voyage took 0 extra lifts in all. She left 116 boxes on the quay.",
    "Now that she's empty, she lists too far to port. Pump out ballast.",
  ]
}

test "a trim that's flagged after Dunmere is explained" {
  screen = screen_after(Plan.sample(), "5\rl\rtjjjfvvvvvvvv")
  expect screen.contains("Trim 0.36 m fwd!")
  expect screen.contains("Now that she's empty, she's too deep at the bow. Pump out ballast.")
}

test "a gauge that's flagged after Dunmere comes ahead of any leg" {
  expect screen_after(Plan.sample(), "tlfjjjlfkvvvvvvvv")
    .contains("Now that she's empty, she lists too far to starboard. Pump out ballast.")
}

// In the order that a warning takes them. An empty ship has too much GM for that to be flagged.
const flags_and_faults = [
  (" fwd!", "she's too deep at the bow."),
  (" aft!", "she's too deep at the stern."),
  (" port!", "she lists too far to port."),
  (" stbd!", "she lists too far to starboard."),
]

test "at every stage a flagged gauge has a warning, which after Dunmere names its fault" (
  blocks: List<Block>,
  ballast: tanks.Ballast,
) {
  set_time_limit(120s)
  var state = App { plan: plan_of_blocks(blocks.first_items(3)) }
  state.plan.ballast = ballast
  is_within_limits = frame_after(edit state, "").text().contains("Within limits")
  for steps in 1..=8 {
    screen = frame_after(edit state, "v").text()
    lines = screen.lines()
    (gauges, message) = (lines[11..14].join("\n"), message_in(screen).join("\n"))
    expect lines[1].contains("Within limits") == is_within_limits
    flagged_fault = flags_and_faults.first_where(((flag, _)) => gauges.contains(flag))
    if steps == 8 and flagged_fault is some((_, fault)) {
      expect message.ends_with("\nNow that she's empty, {fault} Pump out ballast.")
    } else {
      expect not message.contains("Now that she's empty")
      expect flagged_fault is none or message.contains("\nOn the leg to ")
    }
  }
}
