import ./app { App }
import ./controls
import ./helpers { Load, load_at, plan_with }
import ./keys { five_aft }
import ./screens { frame_after, screen_after }

test "s shows a slot and says why, and Enter takes it" {
  screen = screen_after(Plan.sample(), "s")
  expect screen.contains("[▒▒▒▒]") and screen.contains("120 of 120 on the quay")
  expect screen.contains(
    "Enter puts #401 in 06-02-02: no extra lifts, the steadiest of 60 such slots."
  )
  expect screen.contains("Stack 32 of 75 t. On every leg: GM ≥ 3.10 m, trim ≤ 0.71 m, list ≤ 0.3°.")
  expect screen_after(Plan.sample(), "s\r").contains("06-02-02 #401")
}

test "Enter puts the box that the explanation names in the slot that it names" (
  loads: List<Load>,
  waiting: List<(cargo.Port, cargo.Tonnes)>,
  moves: List<u8>,
) {
  set_time_limit(120s)
  var state = App {
    plan: plan_with(loads.first_items(150), waiting.first_items(5) + [(:brora, 9)]),
  }

  for move in moves.first_items(10) {
    controls.press(edit state, :char(Char("hjkl[]npx"[move % 9])))
  }

  before = state.plan
  advised = frame_after(edit state, "s").text()
  offer = advised.cut_text("Enter puts ").1 else {
    expect advised.contains("No slot is safe") and not advised.contains("▒")
    return
  }

  [box, "in", slot, ..] = offer.cut(':').0.words().list() else panic("{offer} names no slot")
  screen = frame_after(edit state, "\r").text()
  expect screen.contains("\n{slot} {box} (") and state.plan.quay.size == before.quay.size - 1
  expect stability.first_fault(state.plan.stacks, state.plan.ballast) is none
}

test "the bounds in an explanation are the worst figures at either end of any leg" (
  loads: List<Load>,
  port: cargo.Port,
  tonnes: cargo.Tonnes,
) {
  set_time_limit(120s)
  var state = App { plan: plan_with(loads.first_items(150), [(port, tonnes)]) }
  advised = frame_after(edit state, "s").text()
  if state.notice is some(:advised(offered, _)) and offered.slot is none { return }

  state.place()
  var gm = Int.max_value(), trim = 0, list = 0
  for leg in cargo.Port.all {
    ends = stability.on_leg(state.plan.stacks, state.plan.ballast, leg)
    for found in [ends.sailing, ends.arriving] {
      gm = min(gm, found.gm_cm)
      trim = max(trim, found.trim_cm.abs())
      list = max(list, (found.list_tenths else panic("she's upright")).abs())
    }
  }

  expect advised.contains(
    "GM ≥ {wording.meters(gm)} m, trim ≤ {wording.meters(trim)} m, list ≤ {wording.degrees(list)}."
  )
}

test "the explanation counts the stacks that were passed over" {
  stowed =
    plan_with([load_at(2, :hold, :alder, 5), load_at(3, :deck, :dunmere, 25)], [(:dunmere, 30)])

  // It would be in the way on top of Alder's box, and in the three stacks on that box's cover.
  expect screen_after(stowed, "s").contains("Stacks passed over: 1 overloaded, 4 with more lifts.")
}

test "if no slot is safe, it says so and says what to mend" {
  loads = List.filled(3, load_at(0, :hold, :dunmere, 25))
    + List.filled(3, load_at(1, :hold, :dunmere, 25))
    + List.filled(2, load_at(0, :deck, :dunmere, 25))
  stowed = plan_with(loads, [(:alder, 4)])
  screen = screen_after(stowed, "s")
  expect screen.contains("No slot is safe for #009") and not screen.contains("▒")
  expect screen.contains("Move weight to starboard.")
  expect screen_after(stowed, "a").contains("No box on the quay has a safe slot.")
}

test "a refusal that's owed to the limits mentions t" {
  key = each("s", "a")
  expect screen_after(Plan.sample(), "{five_aft}{key}").contains("press t for ballast")
  expect screen_after(helpers.deeply_laden(550, [(:alder, 4)]), key).contains("press t for ballast")
}

test "a refusal doesn't mention t if every stack is full or would be overloaded" {
  (top_tier, tonnes) = each((5, 4), (3, 20))
  loads = ship.all_slots()
    .filter(slot => slot.tier() <= top_tier)
    .map(slot => Load { stack: slot.stack, destination: :alder, tonnes })
  var state = App { plan: plan_with(loads, [(:alder, 32)]) }
  key = each("s", "a")
  expect not frame_after(edit state, key).text().contains("t for ballast")
  expect if key == "s" {
    state.notice is some(:advised(offered, _)) and offered.slot is none
  } else {
    state.notice is some(:refused(_))
  }
}
