import ./helpers { Load, plan_with }
import ./keys { working_key }
import ./plan { Plan }
import ./screens { frame_after, screen_after }

test "the screen says that it's for practice, at any size" {
  size = each((40, 10), (79, 24), (80, 24), (100, 32), (200, 60))
  expect screen_after(Plan.sample(), "", size).contains("FOR PRACTICE ONLY")
}

test "the key bar has room for t, and still shows the other keys" {
  expect screen_after(Plan.sample(), "").lines()[23]
    == "[ ] bay n p list Enter place Space lift x swap s suggest t tanks v sail ? help"
  expect screen_after(Plan.sample(), "", (94, 24)).contains("t tanks  v sail  ? help  q quit")
}

test "a screen that's too small for the plan takes no changes, but can be quit" {
  var state = App { plan: Plan.sample() }
  expect frame_after(edit state, "\raq", (79, 24)).text().contains("Enlarge the terminal")
  expect state.plan == Plan.sample() and state.request == :quit
}

test "q quits a screen that was made too small while the help was open" {
  var state = App { plan: Plan.sample() }
  _ = frame_after(edit state, "?")
  expect frame_after(edit state, "q", (79, 24)).text().contains("press q to quit")
  expect state.request == :quit
}

test "any keys at any size keep every container, and the practice label" (
  loads: List<Load>,
  choices: List<u8>,
  wider: u8,
  taller: u8,
) {
  set_time_limit(120s)
  start = plan_with(loads.first_items(40), [(:alder, 32), (:corran, 18), (:dunmere, 4)])
  var state = App { plan: start }
  for choice in choices.first_items(40) {
    frame = frame_after(edit state, working_key(choice), (80 + Int(wider), 24 + taller / 6))
    expect frame.text().contains("FOR PRACTICE ONLY")
    expect helpers.numbers_found(state.plan) == helpers.numbers(start.cargo)
  }

  while not state.past.is_empty() { state.undo() }
  expect state.plan == start
}

test "whatever was on show, a screen that's too small quits as it says, and keeps the plan" (
  choices: List<u8>,
  is_saved: Bool,
) {
  set_time_limit(120s)
  var state = App {
    plan: plan_with([], [(:alder, 32), (:dunmere, 4)]),
    saving: if is_saved { :saved } else { helpers.conflict() },
  }

  for choice in choices.first_items(10) {
    _ = frame_after(edit state, working_key(choice))
    for key in ["q", "Q", "W", "\r"] {
      var shrunk = copy state
      _ = frame_after(edit shrunk, key, (79, 24))
      expect shrunk.has_quit == (key == "Q") and shrunk.plan == state.plan
      expect shrunk.request == if key == "q" { :quit } else { state.request }
    }
  }
}
