import ./helpers { load_at, plan_with }
import ./screens { screen_after }

test "the side view shows the boxes of every bay, and flags an overloaded one" {
  stowed =
    plan_with(List.filled(2, load_at(1, :deck, :alder, 26)) + [load_at(2, :deck, :corran, 9)])

  screen = screen_after(stowed, "1")
  expect screen.contains("·AC···") and screen.contains("·A····")
  expect screen.contains("[02]") and screen.contains(" 10! ")
}
