import ./app { App }
import ./helpers { load_at, plan_with }
import ./screens { frame_after, screen_after }

const up = "\x1b[A"
const right = "\x1b[C"

test "a box shows its port and weight, and the cursor's brackets find it" {
  stowed = plan_with([load_at(3, :hold, :dunmere, 30), load_at(3, :hold, :brora, 12)])
  expect screen_after(stowed, right).contains("[D30 ]")
  expect screen_after(stowed, right + up).contains("[B12 ]")
  expect screen_after(stowed, "").contains("42t ")
}

test "boxes are colored by destination" {
  var state = App {
    plan: plan_with([load_at(0, :hold, :alder, 11), load_at(1, :hold, :corran, 22)]),
  }

  runs = frame_after(edit state, "").runs().flat_map(line => line)
  expect runs.first_where(run => run.text.contains("A11"))?.style.color
    == styles.bound_for(:alder).color
  expect runs.first_where(run => run.text.contains("C22"))?.style.color
    == styles.bound_for(:corran).color
}

test "an overloaded stack is flagged" {
  expect screen_after(plan_with(List.filled(2, load_at(0, :deck, :alder, 26))), "").contains("52t!")
}
