// A Session runs the view with no terminal.
import ./cargo
import ./helpers { Load, plan_with }
import ./plan { Plan }

const up = "\x1b[A"
const right = "\x1b[C"

fn frame_after(edit state: App, keys: Str, size: (Int, Int) = (80, 24)) -> Frame {
  var session = ui.Session.new(size)
  session.send_keys(keys)
  session.render((edit provider) => with ui.View = edit provider { show(edit state) })
}

// Returns the text on the screen after these keys are typed.
fn screen_after(start: Plan, keys: Str, size: (Int, Int) = (80, 24)) -> Text {
  var state = App { plan: start }
  frame_after(edit state, keys, size).text()
}

fn load_at(
  row: ship.Row,
  level: ship.Level,
  destination: cargo.Port,
  tonnes: cargo.Tonnes,
) -> Load {
  Load { stack: ship.stack_at(2, row, level), destination, tonnes }
}

test "the screen says that it's for practice, at any size" {
  size = each((40, 10), (79, 24), (80, 24), (100, 32), (200, 60))
  expect screen_after(Plan.sample(), "", size).contains("FOR PRACTICE ONLY")
}

test "single keys change bays, and stop at the ends" {
  expect screen_after(Plan.sample(), "").contains("Bay 10")
  expect screen_after(Plan.sample(), "]]]]").contains("Bay 18")
  expect screen_after(Plan.sample(), "[").contains("Bay 06")
  expect screen_after(Plan.sample(), "1").contains("Bay 02")
}

test "a box shows its port and weight, and the cursor's brackets find it" {
  stowed = plan_with([load_at(3, :hold, :dunmere, 30), load_at(3, :hold, :brora, 12)])
  expect screen_after(stowed, right).contains("[D30 ]")
  expect screen_after(stowed, right + up).contains("[B12 ]")
  expect screen_after(stowed, "").contains("42t ")
}

test "boxes are colored by destination" {
  var state = App {
    plan: plan_with([load_at(0, :hold, :alder, 11), load_at(1, :hold, :corran, 22)]),
  }

  runs = frame_after(edit state, "").runs().flat_map(line => line)
  expect runs.first_where(run => run.text.contains("A11"))?.style.color
    == styles.bound_for(:alder).color
  expect runs.first_where(run => run.text.contains("C22"))?.style.color
    == styles.bound_for(:corran).color
}

test "an overloaded stack is flagged" {
  expect screen_after(plan_with(List.filled(2, load_at(0, :deck, :alder, 26))), "").contains("52t!")
}

test "keys place, lift and swap boxes" {
  expect screen_after(Plan.sample(), "\r")
    .contains("10-02-02 #401 (32 t for Dunmere), stack 32 of 75 t")
  expect screen_after(Plan.sample(), "n\r").contains("119 of 120 on the quay")
  expect screen_after(Plan.sample(), "\r ").contains("120 of 120 on the quay")
  expect screen_after(Plan.sample(), "\r\t\rxjx").contains("10-02-02 #301")
  expect screen_after(Plan.sample(), "\rx").contains("Swapping the box in 10-02-02")
}

test "the load list scrolls to the selected box" {
  expect screen_after(Plan.sample(), "n".repeat(200)).contains("▶  A  #130  4 t")
}

test "the side view shows the boxes of every bay, and flags an overloaded one" {
  stowed =
    plan_with(List.filled(2, load_at(1, :deck, :alder, 26)) + [load_at(2, :deck, :corran, 9)])

  screen = screen_after(stowed, "1")
  expect screen.contains("·AC···") and screen.contains("·A····")
  expect screen.contains("[02]") and screen.contains(" 10! ")
}
