// These tests ask for advice and then correct the box's weight, by typing into the whole view.
import ./app { App }
import ./controls
import ./helpers { safe_slots }
import ./plan { Plan }
import ./screens { frame_after, message_after, screen_after }

// A suggestion that stays

// These keys load #401 and #402 as suggested, and then ask about #403.
const third_suggestion = "s\rs\rs"

test "a suggestion stays through a correction, though another slot is now steadier" {
  asked = screen_after(Plan.sample(), third_suggestion)
  expect asked.contains("Enter puts #403 in 10-02-02") and asked.contains("Stack 28 of 75 t")

  kept = screen_after(Plan.sample(), "{third_suggestion}++")
  expect kept.contains("Enter puts #403 in 10-02-02: no extra lifts, one of 60 such slots.")
  expect kept.contains("Stack 30 of 75 t") and kept.contains("[▒▒▒▒]")
  expect not kept.contains("steadiest") and not kept.contains("now weighs")

  expect screen_after(Plan.sample(), "{third_suggestion}++\r").contains("10-02-02 #403 (30 t")
  expect screen_after(Plan.sample(), "{third_suggestion}++s")
    .contains("Enter puts #403 in 14-01-02")
}

test "a suggestion that's still the best is explained as s would" {
  expect screen_after(Plan.sample(), "s-") == screen_after(Plan.sample(), "-s")
  expect screen_after(Plan.sample(), "{third_suggestion}++--")
    == screen_after(Plan.sample(), third_suggestion)
}

test "a suggestion stays with its box as that moves down the load list" {
  expect screen_after(Plan.sample(), "s-----\r").contains("06-02-02 #401 (27 t")
}

test "a correction that's refused says why, and keeps the suggestion" {
  screen = screen_after(Plan.sample(), each("s+", "s++"))
  expect screen.count("Nothing changed.") == 1 and screen.contains("[▒▒▒▒]")
  expect screen.contains("Enter puts #401 in 06-02-02") and screen.contains("Stack 32 of 75 t")
  expect screen_after(Plan.sample(), "s+u").contains("There's nothing to undo.")
}

// Each stack in the holds has 60 t, so only a box of up to 15 t can go on top. Each stack on deck
// has a box for Alder, so there it would cost an extra lift.
fn holds_nearly_full(waiting: Tonnes) -> Plan {
  in_holds = ship.all_slots()
    .filter(slot => ship.level_of(slot.stack) is :hold and slot.height < 2)
    .map(slot => helpers.Load { stack: slot.stack, destination: :dunmere, tonnes: 30 })
  helpers.plan_with(in_holds + helpers.layer(:deck, 1, :alder, 4), [(:dunmere, waiting)])
}

test "a suggestion that stays says if a slot with fewer extra lifts has become safe" {
  kept = screen_after(holds_nearly_full(16), "s-")
  expect kept.contains("06-02-84: 1 extra lift, but s now finds a slot with fewer.")
  expect kept.contains("Stack 19 of 50 t") and not kept.contains("with more lifts")
  expect screen_after(holds_nearly_full(16), "s-s").contains("-06: no extra lifts")
}

test "after any corrections, the suggestion is kept and ranked as trying every stack would have it" (
  loads: List<helpers.Load>,
  port: cargo.Port,
  tonnes: Tonnes,
  is_heavier: Bool,
  presses: u8,
) {
  set_time_limit(120s)
  var state = App { plan: helpers.plan_with(loads.first_items(100), [(port, tonnes)]) }
  key = if is_heavier { "+" } else { "-" }
  _ = frame_after(edit state, "s" + key.repeat(presses % 6))
  shown = state.suggested_slot() else return
  screen = frame_after(edit state, key).text()

  box = state.selected_box() else panic("it stays selected")
  safe = safe_slots(state.plan, box)
  expect screen.contains("Enter puts {box.label()} in {shown.label()}") == safe.has(shown)
  expect screen.contains("No slot is safe") == safe.is_empty()
  offered = state.suggested_slot() else return
  chosen = safe.get(offered) else panic("the suggestion isn't safe")
  has_fewer = safe.values().any(other => other.added_lifts < chosen.added_lifts)
  has_steadier = safe.values().any(
    other => other.added_lifts == chosen.added_lifts and other.nearness < chosen.nearness - 1e-9
  )
  expect screen.contains("a slot with fewer") == has_fewer
  expect not (screen.contains("steadiest") and (has_fewer or has_steadier))
  expect screen.contains("Stack {plan.tonnes(state.plan.stacks[offered.stack]) + box.tonnes} of ")
}

// A slot that's lost, or no slot at all

test "a suggestion moves if the new weight would overload its stack, and says so" {
  var state = App { plan: holds_nearly_full(14) }
  expect frame_after(edit state, "s+").text().contains("Stack 75 of 75 t")
  first = state.cursor.slot() else panic("it's on the suggestion")

  moved = frame_after(edit state, "+").text()
  expect moved.contains("{first.label()} isn't safe for #089 at 16 t.")
  expect moved.contains("Enter puts #089") and moved.contains("Stack 20 of 50 t")
  expect frame_after(edit state, "\r").text().contains("Within limits")
}

test "a suggestion is withdrawn if no slot is safe at the new weight" {
  var state = App { plan: helpers.deeply_laden(540, [(:alder, 10)]) }
  screen = frame_after(edit state, "s+").text()
  expect screen.contains("No slot is safe") and state.selected_box()?.tonnes == 11
  expect not screen.contains("Enter puts") and not screen.contains("▒")
}

// These keys load her to within 2 t of her load line, and lift #417, which weighs 15 t.
const nearly_too_deep = "at++lflflfth "

test "the news of a lost slot stays first through a correction, until it's suggested again" {
  set_time_limit(120s)
  var state = App { plan: Plan.sample() }
  offer = "Enter puts #417 in 10-06-04"
  expect message_after(edit state, "{nearly_too_deep}s")[0].starts_with(offer)

  lost = message_after(edit state, "+++++")
  expect lost[0] == "10-06-04 isn't safe for #417 at 18 t."
  expect lost[1].starts_with("No slot is safe for #417 (20 t for Dunmere).")

  regained = message_after(edit state, "---")
  expect regained[0].starts_with(offer) and regained[1].starts_with("Stack 21 of 75 t")
  placed = frame_after(edit state, "\r").text()
  expect placed.contains("10-06-04 #417 (17 t") and placed.contains("Within limits")
}

test "advice goes on through a correction, even if s found no slot" {
  set_time_limit(120s)
  var state = App { plan: Plan.sample() }
  expect message_after(edit state, "{nearly_too_deep}+++")[0] == "#417 now weighs 18 t."
  expect message_after(edit state, each("s", "]s"))[0].starts_with("No slot is safe for #417")
  expect message_after(edit state, "-")[0].starts_with("Enter puts #417 in 10-06-04")
  expect state.cursor.slot()?.label() == "10-06-04"
}

test "that no slot is safe is said of the corrected box, as that moves down the load list" {
  var state = App { plan: helpers.deeply_laden(550, [(:alder, 4), (:alder, 5)]) }
  box = state.selected_box() else panic("two are waiting")
  expect message_after(edit state, "s-")[0].starts_with("No slot is safe for {box.label()} (4 t")
  expect state.selected == 1
}

test "a refused correction takes the lost slot's line, for that press alone" {
  set_time_limit(120s)
  var state = App { plan: Plan.sample() }
  refused = message_after(edit state, "a s+++++")
  expect refused[0] == "Nothing changed. #403 (32 t for Dunmere) is as heavy as a box can be."
  expect refused[1].starts_with("Enter puts #403 in 10-02-06")
  expect message_after(edit state, "-")[..2] == [
    "10-06-04 isn't safe for #403 at 32 t.",
    "Enter puts #403 in 10-02-06: 1 extra lift, but s now finds a slot with fewer.",
  ]
}

test "the reason that the plan isn't saved takes the last line, below a lost slot and its advice" {
  var state = App { plan: holds_nearly_full(15), saving: helpers.conflict() }
  [lost, advised, reason] = message_after(edit state, "s++") else panic("it has three lines")
  expect lost.ends_with("isn't safe for #089 at 16 t.") and advised.starts_with("Enter puts #089")
  expect reason.starts_with("Another program changed the file.")
}

// A few tonnes more cost a box its slot if the holds are nearly full, and every slot if she's near
// her load line.
type Setting = nearly_full | near_load_line(room: Tonnes) | scattered(List<helpers.Load>)

fn Setting.with_waiting(self, tonnes: Tonnes) -> Plan {
  match self {
    :nearly_full => holds_nearly_full(tonnes)
    :near_load_line(room) => helpers.deeply_laden(550 - room, [(:alder, tonnes)])
    :scattered(loads) => helpers.plan_with(loads.first_items(100), [(:brora, tonnes)])
  }
}

test "after s, each + and - gives advice, below the news of the last slot that was lost" (
  setting: Setting,
  tonnes: Tonnes,
  runs: (u8, u8, u8),
) {
  set_time_limit(120s)
  var state = App { plan: setting.with_waiting(tonnes) }, lost: (ship.Slot, Text)? = none
  controls.press(edit state, :char('s'))
  keys = "+".repeat(runs.0 % 10) + "-".repeat(runs.1 % 10) + "+".repeat(runs.2 % 3)
  for key in keys.chars {
    (shown, earlier) = (state.suggested_slot(), state.selected_box())
    message = message_after(edit state, "{key}")
    box = state.selected_box() else panic("it stays selected")
    is_kept = shown is some(slot) and safe_slots(state.plan, box).has(slot)
    if shown is some(slot) and not is_kept {
      lost = (slot, "{slot.label()} isn't safe for {box.label()} at {box.tonnes} t.")
    }

    var asked = App { plan: state.plan, selected: state.selected }
    answer = message_after(edit asked, "s")
    expected = if is_kept { shown } else { asked.suggested_slot() }
    expect state.suggested_slot() == expected
    if lost is some((slot, _)) and expected == slot { lost = none }

    if box == earlier {
      expect message[0].starts_with("Nothing changed.")
    } else if lost is some((_, line)) {
      expect message[0] == line
    }

    advised = message[Int(box == earlier or lost is not none)]
    expect is_kept or advised == answer[0]
    if expected is some(slot) {
      expect advised.starts_with("Enter puts {box.label()} in {slot.label()}")
      expect state.cursor.slot() == slot
    }
  }
}

// The end of the advice

test "a suggestion goes away when another box is selected" {
  expect not screen_after(Plan.sample(), "sn").contains("▒")
}

test "any other key ends the advice, and s starts it afresh" {
  var state = App { plan: helpers.deeply_laden(540, [(:alder, 10)]) }
  expect message_after(edit state, "s++")[0].ends_with(" at 11 t.")
  key = each("l", "n", "w", "z", "??", "tt", "vb", "s")
  expect message_after(edit state, "{key}-")[0]
    .contains(if key == "s" { "No slot is safe" } else { "now weighs 11 t." })
}

test "undoing a correction puts back the weight and the cursor, but not the advice" {
  var state = App { plan: Plan.sample() }
  screen = frame_after(edit state, "s-u").text()
  expect screen.contains("▶  D  #401 32 t") and screen.contains("\n06-02-02 empty")
  expect not screen.contains("▒")
  expect message_after(edit state, "-") == ["#401 now weighs 31 t.", "", ""]
}
