import ./helpers { Load, plan_with, two_high_on_deck, water_of }
import ./ship

test "a ship that's within her limits needs no water" {
  expect propose(plan_with([]).stacks, each(Port.all)) == tanks.no_water
}

test "a ship that's only too deep at the stern as she sails gets water forward" {
  expect propose(helpers.trimmed_by_the_stern(20).stacks, :alder) == tanks.no_water
  expect propose(helpers.trimmed_by_the_stern(21).stacks, :alder) == water_of([10, 0, 0, 0])
}

test "a tender ship gets one side tank pressed full, unless no water will do" {
  expect propose(two_high_on_deck(18).stacks, :alder) == water_of([0, 180, 200, 0])
  expect propose(two_high_on_deck(20).stacks, :alder) is none
}

test "no water is proposed that would mend her list but put her over her load line" {
  (deck_tonnes, has_room) = each((300, true), (430, false))
  var stowed = helpers.deeply_laden(deck_tonnes, List.filled(4, (:alder, 30)))
  for bay in 0..4 {
    _ = stowed.place(stowed.quay[0], ship.stack_at(bay, 0, :deck))
  }

  expect stability.first_fault(stowed.stacks, stowed.ballast)?.fault == :list_to_port
  expect (propose(stowed.stacks, :alder) is not none) == has_room
}

// Returns every setting that keeps her within limits, with its tonnes and how near them she is.
fn safe_settings(stacks: Stowage, leg: Port) -> List<(Water, Int, F64)> {
  dry = stability.weight_without_fuel(voyage.arriving_at(stacks, leg))
  var safe = List<(Water, Int, F64)>()
  for index in 0..11 * 21 * 21 * 11 {
    tonnes = [index % 11 * 10, index / 11 % 21 * 10, index / 231 % 21 * 10, index / 4851 * 10]
    water = water_of(tonnes)
    ends = stability.afloat(dry, water, leg)
    if ends.sailing.fault() is none and ends.arriving.fault() is none {
      safe.push((water, tonnes.sum(), helpers.nearness_to_limits(ends)))
    }
  }

  safe
}

test "the proposal is what trying every setting by hand finds" (
  loads: List<Load>,
  on_deck: u8,
  leg: Port,
) {
  set_time_limit(120s)

  // Cargo on deck makes her tender, and heavy boxes here and there make her trim and list.
  heavy = loads.first_items(8).map(load => Load { ..load, destination: :dunmere, tonnes: 32 })
  stacks = plan_with(heavy + heavy + helpers.layer(:deck, 2, :corran, 4 + on_deck % 15)).stacks
  safe = safe_settings(stacks, leg)
  proposed = propose(stacks, leg) else {
    expect safe.is_empty()
    return
  }

  (_, tonnes, nearness) =
    safe.first_where(setting => setting.0 == proposed) else panic("it isn't safe")
  for (_, other_tonnes, other_nearness) in safe {
    expect tonnes < other_tonnes or (tonnes == other_tonnes and nearness <= other_nearness + 1e-9)
  }
}
