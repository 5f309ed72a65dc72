import ./plan { Plan }
import ./screens { screen_after }

test "the voyage accounts for the boxes that never had a slot" {
  expect screen_after(Plan.sample(), "\rvv", (160, 24)).contains("She left 119 boxes on the quay.")
}

test "the message gives the water that's pumped at a call, and only where it changes" {
  keys = "tfj++++lll+++"
  expect screen_after(Plan.sample(), "{keys}vv").contains("Ballast: 30 t pumped in and 60 t out.")
  expect screen_after(Plan.sample(), "{keys}vvvv").contains("Ballast: 0 t pumped in and 70 t out.")
  expect not screen_after(Plan.sample(), keys + "v".repeat(each(1, 6))).contains("pumped")
  expect not screen_after(Plan.sample(), "tjjjf" + "v".repeat(8)).contains("pumped")
}

test "a warning doesn't crowd out the water that was pumped, or the boxes that were left" {
  screen = screen_after(Plan.sample(), "tflfjlflfvv")
  expect screen.contains("300 t pumped in and 300 t out. She left 120 boxes on the quay.")
  expect screen.contains("On the leg to Brora, she lists too far to starboard.")
}
