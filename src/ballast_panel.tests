// These tests type into the whole view, and read the panel back.
import ./app { App }
import ./helpers { ballasted }
import ./keys { five_aft }
import ./screens { frame_after, leg_row, message_after, screen_after, trims_in_table }

// Returns each leg's tanks and draft, without the cursor.
fn panel_rows(screen: Str) -> List<Text> {
  lines = screen.lines()
  top = lines.find_where(line => line.starts_with("Ballast  Fore Port Stbd Aft   Draft "))
    else panic("the panel isn't open")
  Port.all.map(leg => {
    row = lines[top + 1 + Int(leg)].strip_prefix(leg.title) else panic("the leg has no line")
    row.cut_text(" {leg.letter} ").0.replace("[", " ").replace("]", " ").words().list().join(" ")
  })
}

test "t opens the panel in place of the load list, with empty tanks and each leg's draft" {
  screen = screen_after(Plan.sample(), "t")
  expect panel_rows(screen) == ["0 0 0 0 3.19", "0 0 0 0 3.15", "0 0 0 0 3.11", "0 0 0 0 3.08"]
  expect screen.contains("Alder   [  0 ]") and not screen.contains("Load list")
}

test "the cursor stops at the panel's edges, and the gauges show its leg as she sails" {
  far = screen_after(Plan.sample(), "t" + each("jl", "\x1b[B\x1b[C").repeat(5))
  expect far.contains("Dunmere    0    0    0 [  0 ] 3.08") and far.contains("Trim 0.38 m aft ")
  expect screen_after(Plan.sample(), "tjl" + each("kh", "\x1b[A\x1b[D").repeat(5))
    == screen_after(Plan.sample(), "t")
}

test "Esc or t closes the panel, v closes it and sails, and it reopens on Alder's Fore tank" {
  expect screen_after(Plan.sample(), each("tjl\x1b", "tjlt", "tvb"))
    == screen_after(Plan.sample(), "")
  expect screen_after(Plan.sample(), "tjv") == screen_after(Plan.sample(), "v")
  expect screen_after(Plan.sample(), each("tjltt", "tb", "t?t")) == screen_after(Plan.sample(), "t")
  expect screen_after(Plan.sample(), "vt").contains("The ship has sailed.")
}

test "the keys for boxes are refused in the panel, and opening it calls off a swap" {
  var state = App { plan: Plan.sample() }
  expect frame_after(edit state, "\rxt" + each(" ", "x", "n"))
    .text()
    .contains("Press Esc to close the panel")
  expect state.plan.quay.size == 119 and state.swap_from is none and state.selected == 0
}

test "changing bays and undoing leave the panel open, and its cursor where it was" {
  var state = App { plan: Plan.sample() }
  pumped = frame_after(edit state, "\rtjl+]").text()
  expect panel_rows(pumped)[1].starts_with("0 10~ 0 0 ") and pumped.contains("Bay 14")
  expect message_after(edit state, "")[0]
    == "The Port tank holds up to 200 t. The gauges show her sailing for Brora."
  expect panel_rows(frame_after(edit state, "u").text())[1].starts_with("0 0 0 0 ")

  expect message_after(edit state, "u")[0] == "Undid the last change."
  undone = frame_after(edit state, "").text()
  expect undone.contains("Bay 10") and undone.contains("Brora      0 [  0 ]")
  expect state.plan == Plan.sample()
}

test "slack tanks cost the loaded sample some GM, and too much water sinks her load line" {
  set_time_limit(120s)
  var state = App { plan: Plan.sample() }
  state.load_the_rest()
  for (water, row, gm) in [
    ([0, 0, 0, 0], "0 0 0 0 5.03", "0.57"),
    ([0, 10, 10, 0], "0 10~ 10~ 0 5.05", "0.51"),
    ([0, 190, 190, 0], "0 190~ 190~ 0 5.38", "0.75"),
    ([0, 200, 200, 0], "0 200 200 0 5.39", "0.83"),
  ] {
    screen = screen_after(ballasted(state.plan, :alder, water), "t")
    expect panel_rows(screen)[0] == row and leg_row(screen, "A Alder").starts_with("{gm} ")
  }

  level = screen_after(ballasted(state.plan, :alder, [60, 200, 200, 60]), "t")
  expect panel_rows(level)[0] == "60~ 200 200 60~ 5.50" and level.contains("Within limits")
  deep = screen_after(ballasted(state.plan, :alder, [60, 200, 200, 70]), "t")
  expect panel_rows(deep)[0] == "60~ 200 200 70~ 5.51!" and deep.contains("OUTSIDE LIMITS")
  expect deep.contains("On the leg to Alder, she's over her load line. Take off cargo or ballast.")
}

test "at any size, the panel gives each tank's water and the draft that her weight makes" (
  ballast: tanks.Ballast,
  more_cargo: u8,
  wider: u8,
  taller: u8,
) {
  set_time_limit(120s)
  var stowed = helpers.deeply_laden(120 + Int(more_cargo))
  stowed.ballast = ballast
  rows = panel_rows(screen_after(stowed, "t", (80 + Int(wider), 24 + taller / 6)))
  for index, dry in [5620 + Int(more_cargo), 3460, 3420, 3380] {
    var weight = dry, cells = ""
    for at, size in [100, 200, 200, 100] {
      tonnes = ballast.legs[index].tonnes(Tank.all[at])
      weight += tonnes
      cells.add(if tonnes == 0 or tonnes == size { "{tonnes} " } else { "{tonnes}~ " })
    }

    draft = ((F64(weight) / 11.0).ceil() / 100.0).to_fixed(2)
    expect rows[index] == "{cells}{draft}{if weight > 6050 { "!" } else { "" }}"
  }
}

test "pumping changes one leg's figures, and a pump that changes nothing isn't something to undo" {
  slack = screen_after(Plan.sample(), "t+")
  expect slack.contains("[ 10~]")
    and slack.contains("GM   3.11 m ")
    and slack.contains("Trim 0.72 m aft ")

  full = screen_after(Plan.sample(), "t+f")
  expect full.contains("[100 ]") and full.contains("GM   3.07 m ")
  expect trims_in_table(full)[..2] == ["0.18A 0.05A", "0.65A 0.51A"]

  expect screen_after(Plan.sample(), "t+f+")
    .contains("Nothing changed. Alder's Fore tank is already full.")
  expect screen_after(Plan.sample(), "t+f+u").contains("[ 10~]")
}

test "- and e pump out, and stop when the tank is empty" {
  expect screen_after(Plan.sample(), "tlf-").contains("[190~]")
  expect screen_after(Plan.sample(), "tlf-e").contains("Alder's Port tank now has 0 t.")
  key = each("-", "e")
  expect screen_after(Plan.sample(), "t{key}").contains("Alder's Fore tank is already empty.")
  expect screen_after(Plan.sample(), "t{key}u").contains("There's nothing to undo.")
}

test "pumping may break a limit, which is flagged" {
  screen = screen_after(Plan.sample(), "tjlf")
  expect screen.contains("List 4.6° port! ") and screen.contains("OUTSIDE LIMITS")
  expect panel_rows(screen)[1] == "0 200 0 0 3.33"
}

test "full side tanks let a load the boxes that it had left behind" {
  set_time_limit(120s)
  var state = App { plan: helpers.plan_with([], List.filled(164, (:alder, 10))) }
  expect frame_after(edit state, "a").text().contains("or t for ballast.")
  expect state.plan.quay.size == 10 and state.plan.ballast == tanks.no_ballast

  screen = frame_after(edit state, "tlflftat").text()
  expect state.plan.quay.is_empty() and screen.contains("Within limits")
  expect leg_row(screen, "A Alder").starts_with("0.54 0.98A 0.85A ")
  expect panel_rows(screen)[0] == "0 200 200 0 5.04"
}

test "s proposes empty tanks if she needs no water, whatever is in them now" {
  expect screen_after(Plan.sample(), "tjlfs")
    .contains("Enter sets Brora's tanks to Fore 0 t, Port 0 t, Stbd 0 t, Aft 0 t.")
  expect screen_after(Plan.sample(), "tjlfs\r").contains("Within limits")
}

test "Enter only takes a proposal that's on show, and never places a box" {
  var state = App { plan: ballasted(Plan.sample(), :brora, [0, 200, 0, 0]) }
  expect frame_after(edit state, each("tj\r", "tsj\r", "tjs??\r"))
    .text()
    .contains("There's no proposal to take.")
  expect state.past.is_empty()
}

test "a proposal that changes nothing says so, and isn't something to undo" {
  var state = App { plan: Plan.sample() }
  expect frame_after(edit state, each("ts\r", "ta")).text().contains("Nothing changed.")
  expect state.past.is_empty()
}

test "a proposal gives its figures, and a takes every leg's as one change" {
  proposed = screen_after(Plan.sample(), "{five_aft}ts")
  expect proposed.contains("Enter sets Alder's tanks to Fore 30 t, Port 0 t, Stbd 0 t, Aft 0 t.")
  expect proposed.contains(
    "That gives GM 2.96 m, trim 1.20A then 1.06A, list 0.5° stbd, draft 3.34 m."
  )

  screen = screen_after(Plan.sample(), "{five_aft}tsa")
  expect panel_rows(screen) == ["30~ 0 0 0 3.34", "10~ 0 0 0 3.29", "0 0 0 0 3.24", "0 0 0 0 3.21"]
  expect screen.contains("Within limits")
  expect leg_row(screen, "A Alder") == "2.96 1.20A 1.06A 0.5°S 0"
  expect trims_in_table(screen)[1] == "1.18A 1.05A"

  var state = App { plan: Plan.sample() }
  _ = frame_after(edit state, "{five_aft}tsa\x1b")
  expect frame_after(edit state, "s").text().contains("Enter puts #406")
  _ = frame_after(edit state, "u")
  expect state.plan.ballast == tanks.no_ballast and state.plan.quay.size == 115
}

test "a gives a tender ship enough water to bring her GM up" {
  expect leg_row(screen_after(helpers.two_high_on_deck(18), ""), "A Alder").starts_with("0.30! ")
  screen = screen_after(helpers.two_high_on_deck(18), "ta")
  expect panel_rows(screen)[0].starts_with("0 180~ 200 0 ")
  expect leg_row(screen, "A Alder").starts_with("0.52 ")
}

test "a leg that no water will do for is named, and keeps its water" {
  stowed = ballasted(helpers.two_high_on_deck(20), :alder, [10, 0, 0, 0])
  expect screen_after(stowed, "ts").contains("No water will do for Alder.")
  expect screen_after(stowed, "ta").contains("Nothing changed. No water will do for Alder.")

  screen = screen_after(stowed, "tjfa")
  expect screen.contains("\nNo water will do for Alder.") and screen.contains("Press u to undo")
  expect panel_rows(screen)[..2] == ["10~ 0 0 0 4.29", "0 0 0 0 3.15"]

  capsized = helpers.plan_with(helpers.layer(:deck, 2, :dunmere, 25))
  expect screen_after(capsized, "ta").contains("for Alder or Brora or Corran or Dunmere.")
}

test "an overloaded stack doesn't stop a proposal" {
  screen = screen_after(Plan.sample(), "kkk\r\rts")
  expect screen.contains("Enter sets Alder's tanks") and screen.contains("is 12 t too heavy.")
}
