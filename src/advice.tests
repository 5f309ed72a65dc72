import ./app { App }
import ./cargo { Tonnes }
import ./controls
import ./helpers { Load, layer, load_at, plan_with, safe_slots }
import ./keys { five_aft }
import ./screens { leg_row, screen_after }
import ./tanks { no_ballast }

fn box_for(destination: Port, tonnes: Tonnes) -> Container {
  Container { number: 999, destination, tonnes }
}

test "the first box goes low, near the centerline" {
  slot = advise(plan_with([]).stacks, no_ballast, box_for(:dunmere, 32)).best?.slot
    else panic("there's room")
  expect slot.tier() == 0 and ship.row_of(slot.stack) is 2 | 3
}

test "a box goes to the high side of a ship that lists" {
  stacks = plan_with([load_at(0, :hold, :dunmere, 30)]).stacks
  slot = advise(stacks, no_ballast, box_for(:dunmere, 30)).best?.slot else panic("there's room")
  expect ship.side_of(ship.row_of(slot.stack)) is :starboard
}

test "a stack that would be overloaded is passed over" {
  stacks = plan_with(layer(:hold, 2, :dunmere, 30)).stacks
  heavy = advise(stacks, no_ballast, box_for(:dunmere, 16))
  expect heavy.too_heavy == 22 and heavy.best?.slot.tier() == 3
  expect advise(stacks, no_ballast, box_for(:dunmere, 15)).best?.slot.tier() == 2
}

test "no slot is suggested if it's only safe on the first leg" {
  // Alder's boxes balance Dunmere's until they leave, and one light box can't make up for them.
  var loads = List<Load>()
  for bay in 1..4 {
    loads.grow_by(2, load_at(0, :hold, :dunmere, 32, bay))
    loads.grow_by(2, load_at(5, :hold, :alder, 32, bay))
  }

  stacks = plan_with(loads).stacks
  expect stability.on_leg(stacks, no_ballast, :alder).fault() is none
  expect advise(stacks, no_ballast, box_for(:dunmere, 4)).best is none
}

test "no slot is suggested if a later leg's water puts her outside her limits" {
  stowed = helpers.ballasted(plan_with([]), :corran, [0, 200, 0, 0])
  expect advise(stowed.stacks, stowed.ballast, box_for(:alder, 4)).outside_limits == 60
}

test "no slot is suggested that would have her sail outside her trim limit" {
  expect screen_after(Plan.sample(), "{five_aft}s").contains("No slot is safe for #406")
  expect screen_after(Plan.sample(), "{five_aft}a").contains("115 of 120 on the quay")
}

test "no slot is suggested that would put her over her load line" {
  expect screen_after(helpers.deeply_laden(540, [(:alder, 10)]), "s").contains("Enter puts")
  expect screen_after(helpers.deeply_laden(540, [(:alder, 11)]), "s").contains("No slot is safe")
}

test "a full ship has no slot" {
  stacks = plan_with(layer(:hold, 3, :alder, 4) + layer(:deck, 3, :alder, 4)).stacks
  expect advise(stacks, no_ballast, box_for(:alder, 4))
    == Advice { best: none, choices: [], too_heavy: 0, outside_limits: 0 }
}

test "the advice is what trying every stack by hand finds" (
  loads: List<Load>,
  port: Port,
  tonnes: Tonnes,
  drawn: Ballast?,
) {
  set_time_limit(120s)
  before = helpers.roughly_level(
    plan_with(loads.first_items(150), [(port, tonnes)]),
    drawn else no_ballast,
  )
  box = before.cargo[before.cargo.size - 1]
  safe = safe_slots(before, box)
  var open = 0
  for stack in 0..stack_count { open += Int(before.free_slot(stack) is not none) }

  found = advise(before.stacks, before.ballast, box)
  expect found.too_heavy + found.outside_limits == open - safe.size
  expect found.best?.added_lifts == safe.values().map(other => other.added_lifts).min()
  if found.best is some(best) {
    chosen = safe.get(best.slot) else panic("the suggestion isn't safe")
    expect chosen.added_lifts == best.added_lifts
    expect found.count_with_more_lifts(best)
      == safe.values().count(other => other.added_lifts > best.added_lifts)
    expect found.count_with_more_lifts(best) + found.level_with(best).size == safe.size
    for other in safe.values().filter(each => each.added_lifts == best.added_lifts) {
      expect chosen.nearness <= other.nearness + 1e-9
    }
  }
}

// Loading the rest

test "the suggestions load the whole sample safely, with no extra lifts" {
  set_time_limit(120s)
  var stowed = Plan.sample()
  load_the_rest(edit stowed)
  expect stowed.quay.is_empty() and voyage.total_extra_lifts(stowed.stacks) == 0
  expect stability.first_fault(stowed.stacks, stowed.ballast) is none
}

test "the suggestions load the whole sample within limits, with no extra lifts" {
  screen = screen_after(Plan.sample(), "a")
  expect screen.contains("0 of 120 on the quay") and screen.contains("Placed 120 boxes")
  expect screen.contains("Within limits")
  expect leg_row(screen, "A Alder") == "0.57 0.55A 0.42A 0.1°P 0"
  expect cargo.Port.all.all(leg => leg_row(screen, "{leg.letter} {leg.title}").ends_with(" 0"))
}

test "a loads the rest as one change" {
  stowed = plan_with([], [(:alder, 20), (:brora, 20), (:corran, 20)])
  expect screen_after(stowed, "a").contains("Placed 3 boxes in suggested slots.")
  expect screen_after(stowed, "au").contains("3 of 3 on the quay")
}

test "a also loads the boxes that only have a safe slot once later ones are aboard" {
  // Four of Alder's boxes make her list to port, and seven of Brora's have no slot at first.
  screen = screen_after(Plan.sample(), "\t\t\thh\r\rkkk\r]\ra")
  expect screen.contains("Placed 116 boxes in suggested slots.")
  expect screen.contains("All aboard.") and screen.contains("Within limits")
}

test "a does what s and Enter would do for each box in turn, until none has a slot" (
  loads: List<Load>,
  waiting: List<(cargo.Port, cargo.Tonnes)>,
) {
  set_time_limit(120s)
  start = plan_with(loads.first_items(60), waiting.first_items(4))
  var at_once = App { plan: start }, by_hand = App { plan: start }
  controls.press(edit at_once, :char('a'))
  loop {
    left = copy by_hand.plan.quay
    for box in left {
      by_hand.selected = by_hand.plan.quay.find(box) else panic("it hasn't had its turn")
      controls.press(edit by_hand, :char('s'))
      if by_hand.suggested_slot() is not none { controls.press(edit by_hand, :enter) }
    }

    if by_hand.plan.quay == left { break }
  }

  expect at_once.plan == by_hand.plan
}
