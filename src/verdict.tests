import ./helpers
import ./keys { four_aft }
import ./plan { Plan }
import ./screens { screen_after, trims_in_table }

test "a ship that's only too deep at the stern as she sails is outside her limits" {
  screen = screen_after(Plan.sample(), four_aft)
  expect screen.contains("OUTSIDE LIMITS")
  expect screen.contains("On the leg to Alder, she's too deep at the stern. Move weight forward.")

  advised = screen_after(Plan.sample(), "{four_aft}s")
  expect advised.contains("Enter puts #405 in 02-") and advised.contains("trim ≤ 1.15 m")
  expect screen_after(Plan.sample(), "{four_aft}s\r").contains("Within limits")
}

test "she may sail right on her trim limit, but not with a tonne more" {
  (last, trims, verdict) =
    each((20, "1.20A 1.07A", "Within limits"), (21, "1.21A! 1.07A", "OUTSIDE LIMITS"))
  screen = screen_after(helpers.trimmed_by_the_stern(last), "")
  expect trims_in_table(screen)[0] == trims and screen.contains(verdict)
}

test "she may sail right on her load line, but not with a tonne more" {
  expect screen_after(helpers.deeply_laden(550), "").contains("Within limits")
  screen = screen_after(helpers.deeply_laden(551), "")
  expect screen.contains("OUTSIDE LIMITS")
  expect screen.contains(
    "On the leg to Alder, she's over her load line. Take off cargo or ballast."
  )
}
