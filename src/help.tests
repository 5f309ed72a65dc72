import ./plan { Plan }
import ./screens { screen_after }

test "every line of the help is whole on the smallest screen, in the ballast panel too" {
  screen = screen_after(Plan.sample(), each("?", "t?"))
  for (name, meaning) in keys[..] + terms[..] { expect screen.contains(name.pad_end(17) + meaning) }
  for text in [
    "FOR PRACTICE ONLY", "correct its weight", "Ballast panel", "Slack tank", "Load line",
  ] {
    expect screen.contains(text)
  }
}

test "the help fits the smallest screen, and the key that closes it does nothing else" {
  screen = screen_after(Plan.sample(), "?")
  expect screen.contains("Move around the bay") and screen.contains("Never use it for real cargo.")
  expect screen.contains("FOR PRACTICE ONLY")
  expect screen_after(Plan.sample(), "?\r") == screen_after(Plan.sample(), "")
}

test "the help explains the lists that have no figure" {
  expect screen_after(Plan.sample(), "?")
    .contains(">15°, keels      Leans too far for the model to measure, can't stay upright")
}

test "the help says which moment the gauges and the table are for" {
  screen = screen_after(Plan.sample(), "?")
  expect screen.contains(
    "Gauges           As she sails on the next leg. If arriving, as she arrives"
  )
  expect screen.contains("Table            Trim at departure, then arrival. GM and list on arrival")
}
