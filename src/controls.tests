// These tests type into the whole view. The keys for ballast are in ballast_panel.tests, s and a
// are in explanation.tests and advice.tests, and the keys that save and quit are in main.tests.
import ./helpers { Load, overstowed }
import ./plan { Plan }
import ./screens { frame_after, message_after, screen_after }

// Moving around

test "single keys change bays, and stop at the ends" {
  expect screen_after(Plan.sample(), "").contains("Bay 10")
  expect screen_after(Plan.sample(), "]]]]").contains("Bay 18")
  expect screen_after(Plan.sample(), "[").contains("Bay 06")
  expect screen_after(Plan.sample(), "1").contains("Bay 02")
}

const page_up = "\x1b[5~"
const page_down = "\x1b[6~"

test "Page Up and Page Down change bays, and keys that can't act at the cursor say why" {
  var state = App { plan: Plan.sample() }
  expect frame_after(edit state, page_down).text().contains("Bay 14")
  expect frame_after(edit state, page_up.repeat(4)).text().contains("Bay 02")
  expect frame_after(edit state, "hh").text().contains("\nNo slot here")
  expect message_after(edit state, " ")[0] == "There's no box here to lift."
  expect message_after(edit state, "x")[0] == "There's no box here to swap."
  expect message_after(edit state, "\r")[0] == "Placed #401 (32 t for Dunmere) in 02-06-06."
  expect message_after(edit state, "\r")[0]
    == "That stack is full. Move to another, or lift a box from it."
  expect frame_after(edit state, "").text().contains("119 of 120 on the quay")
}

test "the voyage stops at its ends, and leaves the plan as it was" {
  expect screen_after(overstowed(), "v".repeat(20)).contains("0 still aboard")
  expect screen_after(overstowed(), "v".repeat(20)).contains("3 extra lifts in all")
  expect screen_after(overstowed(), "vvbbb") == screen_after(overstowed(), "")
  expect screen_after(overstowed(), "vvv \x1b") == screen_after(overstowed(), "")
  expect screen_after(overstowed(), "v ").contains("The ship has sailed.")
}

// Placing, lifting and swapping

test "keys place, lift and swap boxes" {
  expect screen_after(Plan.sample(), "\r")
    .contains("10-02-02 #401 (32 t for Dunmere), stack 32 of 75 t")
  expect screen_after(Plan.sample(), "n\r").contains("119 of 120 on the quay")
  expect screen_after(Plan.sample(), "\r ").contains("120 of 120 on the quay")
  expect screen_after(Plan.sample(), "\r\t\rxjx").contains("10-02-02 #301")
  expect screen_after(Plan.sample(), "\rx").contains("Swapping the box in 10-02-02")
  expect screen_after(Plan.sample(), "\rxll").contains("D32x")
}

test "a second x on the same box calls off a swap, and so does a correction" {
  var state = App { plan: Plan.sample() }
  expect frame_after(edit state, "\r\rx").text().contains("D30x")
  expect message_after(edit state, "x")[0].starts_with("Next is #403")
  expect not frame_after(edit state, "x-").text().contains("D30x")
  expect message_after(edit state, "")[0] == "#403 now weighs 27 t."

  expect message_after(edit state, "jx")[0].starts_with("Swapping the box in 10-02-02.")
  expect message_after(edit state, "kx")[0] == "Swapped the boxes in 10-02-02 and 10-02-04."
  expect frame_after(edit state, "").text().contains("\n10-02-04 #401 ")
}

// Correcting a weight

// Returns the boxes on show in the load list, with a ▶ before the selected one.
fn load_list(screen: Str) -> List<Text> {
  lines = screen.lines()
  top = lines.find_where(line => line.starts_with("Load list")) else panic("it isn't on show")
  lines[top + 1..top + 5].map(line => {
    box = (line.cut('#').1 else panic("the list is short")).words().list()[..3].join(" ")
    "{if line.starts_with("▶") { "▶" } else { "" }}#{box}"
  })
}

test "- and + change the selected box by a tonne, and the message gives its new weight" {
  (keys, tonnes) = each(("-", 31), ("-+", 32))
  screen = screen_after(Plan.sample(), keys)
  expect load_list(screen)[0] == "▶#401 {tonnes} t"
  expect screen.contains("#401 now weighs {tonnes} t.")
}

test "a corrected box moves to its new place in the load list, and stays selected" {
  expect load_list(screen_after(Plan.sample(), "n---pp"))
    == ["▶#401 32 t", "#403 28 t", "#402 27 t", "#404 27 t"]
  expect load_list(screen_after(Plan.sample(), "n---"))
    == ["#403 28 t", "▶#402 27 t", "#404 27 t", "#405 26 t"]

  var state = App { plan: Plan.sample() }
  expect load_list(frame_after(edit state, "n----").text()).has("▶#402 26 t")
  expect state.selected == 3
  expect frame_after(edit state, "\r")
    .text()
    .contains("10-02-02 #402 (26 t for Dunmere), stack 26 of 75 t")
}

test "+ at 32 t says why it changes nothing, and leaves nothing to undo" {
  expect screen_after(Plan.sample(), "-++")
    .contains("Nothing changed. #401 (32 t for Dunmere) is as heavy as a box can be.")
  expect load_list(screen_after(Plan.sample(), "-++u"))[0] == "▶#401 31 t"
}

test "- at 4 t says why it changes nothing, and leaves nothing to undo" {
  to_429 = "n".repeat(28)
  expect screen_after(Plan.sample(), "{to_429}-")
    .contains("Nothing changed. #429 (4 t for Dunmere) is as light as a box can be.")
  expect screen_after(Plan.sample(), "{to_429}-u").contains("There's nothing to undo.")
  expect load_list(screen_after(Plan.sample(), "{to_429}-u+"))[..3]
    == ["#428 5 t", "▶#429 5 t", "#430 4 t"]
}

test "undo takes back one press at a time, and the selection follows the box" {
  for presses in 0..5 {
    keys = "n" + "-".repeat(presses)
    expect load_list(screen_after(Plan.sample(), "{keys}-u"))
      == load_list(screen_after(Plan.sample(), keys))
  }
}

test "a box that's aboard has to be lifted before it's corrected" {
  set_time_limit(120s)
  var state = App { plan: Plan.sample() }
  expect frame_after(edit state, "a+").text().contains("Every box is aboard. Lift one to correct")
  expect state.plan.cargo == Plan.sample().cargo and state.past.size == 1
  expect frame_after(edit state, " ").text().contains("Lifted #403 (28 t for Dunmere).")
  expect frame_after(edit state, "+\r")
    .text()
    .contains("10-02-06 #403 (29 t for Dunmere), stack 68 of 75 t")
}

test "+ and - still pump in the ballast panel, and are refused on the voyage" {
  var state = App { plan: Plan.sample() }
  _ = frame_after(edit state, "t+\x1b")
  expect frame_after(edit state, "v-").text().contains("The ship has sailed.")
  expect load_list(frame_after(edit state, "\x1b").text())[0] == "▶#401 32 t"
  expect state.plan == helpers.ballasted(Plan.sample(), :alder, [10, 0, 0, 0])
}
