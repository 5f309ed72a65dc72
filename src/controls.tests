// These tests correct weights by typing into the whole view.
import ./plan { Plan }
import ./screens { frame_after, screen_after }
import ./helpers

// Returns the boxes on show in the load list, with a ▶ before the selected one.
fn load_list(screen: Str) -> List<Text> {
  lines = screen.lines()
  top = lines.find_where(line => line.starts_with("Load list")) else panic("it isn't on show")
  lines[top + 1..top + 5].map(line => {
    box = (line.cut('#').1 else panic("the list is short")).words().list()[..3].join(" ")
    "{if line.starts_with("▶") { "▶" } else { "" }}#{box}"
  })
}

test "- and + change the selected box by a tonne, and the message gives its new weight" {
  (keys, tonnes) = each(("-", 31), ("-+", 32))
  screen = screen_after(Plan.sample(), keys)
  expect load_list(screen)[0] == "▶#401 {tonnes} t"
  expect screen.contains("#401 now weighs {tonnes} t.")
}

test "a corrected box moves to its new place in the load list, and stays selected" {
  expect load_list(screen_after(Plan.sample(), "n---pp"))
    == ["▶#401 32 t", "#403 28 t", "#402 27 t", "#404 27 t"]
  expect load_list(screen_after(Plan.sample(), "n---"))
    == ["#403 28 t", "▶#402 27 t", "#404 27 t", "#405 26 t"]

  var state = App { plan: Plan.sample() }
  expect load_list(frame_after(edit state, "n----").text()).has("▶#402 26 t")
  expect state.selected == 3
  expect frame_after(edit state, "\r")
    .text()
    .contains("10-02-02 #402 (26 t for Dunmere), stack 26 of 75 t")
}

test "+ at 32 t says why it changes nothing, and leaves nothing to undo" {
  expect screen_after(Plan.sample(), "-++")
    .contains("Nothing changed. #401 (32 t for Dunmere) is as heavy as a box can be.")
  expect load_list(screen_after(Plan.sample(), "-++u"))[0] == "▶#401 31 t"
}

test "- at 4 t says why it changes nothing, and leaves nothing to undo" {
  to_429 = "n".repeat(28)
  expect screen_after(Plan.sample(), "{to_429}-")
    .contains("Nothing changed. #429 (4 t for Dunmere) is as light as a box can be.")
  expect screen_after(Plan.sample(), "{to_429}-u").contains("There's nothing to undo.")
  expect load_list(screen_after(Plan.sample(), "{to_429}-u+"))[..3]
    == ["#428 5 t", "▶#429 5 t", "#430 4 t"]
}

test "undo takes back one press at a time, and the selection follows the box" {
  for presses in 0..5 {
    keys = "n" + "-".repeat(presses)
    expect load_list(screen_after(Plan.sample(), "{keys}-u"))
      == load_list(screen_after(Plan.sample(), keys))
  }
}

test "a box that's aboard has to be lifted before it's corrected" {
  set_time_limit(120s)
  var state = App { plan: Plan.sample() }
  expect frame_after(edit state, "a+").text().contains("Every box is aboard. Lift one to correct")
  expect state.plan.cargo == Plan.sample().cargo and state.past.size == 1
  expect frame_after(edit state, " ").text().contains("Lifted #403 (28 t for Dunmere).")
  expect frame_after(edit state, "+\r")
    .text()
    .contains("10-02-06 #403 (29 t for Dunmere), stack 68 of 75 t")
}

test "+ and - still pump in the ballast panel, and are refused on the voyage" {
  var state = App { plan: Plan.sample() }
  _ = frame_after(edit state, "t+\x1b")
  expect frame_after(edit state, "v-").text().contains("The ship has sailed.")
  expect load_list(frame_after(edit state, "\x1b").text())[0] == "▶#401 32 t"
  expect state.plan == helpers.ballasted(Plan.sample(), :alder, [10, 0, 0, 0])
}
