import ./plan { Plan }
import ./screens { screen_after }

test "every line of the help is whole on the smallest screen, in the ballast panel too" {
  screen = screen_after(Plan.sample(), each("?", "t?"))
  for (name, meaning) in keys[..] + terms[..] { expect screen.contains(name.pad_end(17) + meaning) }
  for text in [
    "FOR PRACTICE ONLY", "correct its weight", "Ballast panel", "Slack tank", "Load line",
  ] {
    expect screen.contains(text)
  }
}
