import ./helpers { Load, load_at, plan_with }
import ./tanks { no_ballast }

// Returns these loads three times over, which fills their stacks.
fn piled(loads: [Load]) -> Stowage { plan_with(loads + loads + loads).stacks }

test "the empty ship is upright, and within her limits on every leg" {
  expect first_fault(piled([]), no_ballast) is none
  expect on_leg(piled([]), no_ballast, :alder) == Ends {
    sailing: Condition { tonnes: 3500, draft_cm: 319, gm_cm: 313, trim_cm: 78, list_tenths: 0 },
    arriving: Condition { tonnes: 3460, draft_cm: 315, gm_cm: 314, trim_cm: 65, list_tenths: 0 },
  }
}

test "weight at one end or on one side breaks a limit" {
  forward = [0, 1].flat_map(bay => [2, 3].map(row => load_at(row, :hold, :dunmere, 32, bay)))
  aft = [2, 3].map(row => load_at(row, :hold, :dunmere, 32, bay: 4))
  to_port = ship.Level.all.map(level => load_at(0, level, :dunmere, 32))
  to_starboard = ship.Level.all.map(level => load_at(5, level, :dunmere, 32))
  expect first_fault(piled(forward), no_ballast)?.fault == :by_head
  expect first_fault(piled(aft), no_ballast)?.fault == :by_stern
  expect first_fault(piled(to_port), no_ballast)?.fault == :list_to_port
  expect first_fault(piled(to_starboard), no_ballast)?.fault == :list_to_starboard
}

test "a full deck over empty holds capsizes her" {
  var loads = List<Load>()
  for bay in 0..ship.bay_count {
    for row in 0..ship.row_count { loads.push(load_at(row, :deck, :dunmere, 32, bay)) }
  }

  top_heavy = on_leg(piled(loads), no_ballast, :alder).arriving
  expect top_heavy.gm_cm < 0 and top_heavy.list_tenths is none and top_heavy.fault() == :low_gm
}

test "a ship that sails upright lists once her counterweight has left" {
  stacks = piled([
    load_at(0, :hold, :dunmere, 32),
    load_at(0, :deck, :dunmere, 32),
    load_at(5, :hold, :brora, 32),
    load_at(5, :deck, :brora, 32),
  ])
  expect on_leg(stacks, no_ballast, :alder).arriving.list_tenths == 0
  expect first_fault(stacks, no_ballast) == LegFault { leg: :corran, fault: :list_to_port }
}

test "a figure that's exactly on its limit is allowed" {
  edge = Condition { tonnes: 5000, draft_cm: 455, gm_cm: 50, trim_cm: 120, list_tenths: -30 }
  expect edge.fault() is none
    and Condition { ..edge, trim_cm: -30, list_tenths: 30 }.fault() is none
  expect Condition { ..edge, gm_cm: 49 }.fault() == :low_gm
  expect Condition { ..edge, trim_cm: 121 }.fault() == :by_stern
  expect Condition { ..edge, list_tenths: 31 }.fault() == :list_to_starboard
}

test "she may float right on her load line, and it comes after any other fault at either end" {
  level = Condition { tonnes: 6050, draft_cm: 550, gm_cm: 90, trim_cm: 110, list_tenths: 0 }
  deep = Condition { ..level, tonnes: 6051, draft_cm: 551 }
  expect Ends { sailing: level, arriving: level }.fault() is none
  expect Ends { sailing: deep, arriving: level }.fault() == :too_deep
  expect Ends { sailing: Condition { ..deep, trim_cm: 123 }, arriving: deep }.fault() == :by_stern
  expect Ends { sailing: deep, arriving: Condition { ..deep, gm_cm: 49 } }.fault() == :low_gm
}

// Each tank's size, its place up, aft and to starboard in meters, and its free surface.
const tank_table = [
  (Tank.fore, 100.0, 2.0, -36.0, 0.0, 50.0),
  (Tank.port, 200.0, 0.7, 0.0, -4.5, 200.0),
  (Tank.starboard, 200.0, 0.7, 0.0, 4.5, 200.0),
  (Tank.aft, 100.0, 2.0, 36.0, 0.0, 50.0),
]

// The textbook's sums, in meters and degrees. Returns GM, trim, list and draft.
fn by_the_book(
  departure: Stowage,
  water: Water,
  leg: Port,
  has_arrived: Bool,
) -> (F64, F64, F64, F64) {
  bunkers = [200.0, 160.0, 120.0, 80.0][Int(leg)] - (if has_arrived { 40.0 } else { 0.0 })
  var displacement = 3300.0 + bunkers, list_moment = 0.0
  var keel_moment = 3300.0 * 6.65 + bunkers * 0.8, trim_moment = 3300.0 * 0.2 + bunkers * 20.0
  for stack in 0..stack_count {
    var height = (if stack % 2 == 0 { 2.8 } else { 3.3 }) + 2.6 * F64(ship.bottom_tier(stack))
    for box in departure[stack] {
      if Int(box.destination) < Int(leg) { continue }
      mass = F64(box.tonnes)
      displacement += mass
      keel_moment += mass * height
      trim_moment += mass * (13.0 * F64(stack / 12) - 27.0)
      list_moment += mass * 2.5 * (F64(stack / 2 % 6) - 2.5)
      height += 2.6
    }
  }

  var free_surface = 0.0
  for (tank, size, up, aft, to_starboard, surface) in tank_table {
    mass = F64(water.tonnes(tank))
    displacement += mass
    keel_moment += mass * up
    trim_moment += mass * aft
    list_moment += mass * to_starboard
    if 0.0 < mass < size { free_surface += surface }
  }

  draft = displacement / 1100.0
  gm = draft / 2.0 + 27_500.0 / displacement - (keel_moment + free_surface) / displacement
  (gm, trim_moment / 60.0 / 100.0, list_moment / (displacement * gm) * 57.3, draft)
}

// Whether `rounded` is `exact` or the next whole number above it.
fn is_rounded_up(rounded: Int, exact: F64) -> Bool { -0.001 < F64(rounded) - exact < 1.001 }

test "the figures are the textbook's, rounded toward danger" (
  loads: List<Load>,
  ballast: Ballast,
  leg: Port,
  has_arrived: Bool,
) {
  stacks = plan_with(loads.first_items(300)).stacks
  (gm, trim, list, draft) = by_the_book(stacks, ballast.on(leg), leg, has_arrived)
  ends = on_leg(stacks, ballast, leg)
  found = if has_arrived { ends.arriving } else { ends.sailing }
  expect is_rounded_up(found.draft_cm, draft * 100.0)
  expect is_rounded_up(-found.gm_cm, -gm * 100.0)
  expect is_rounded_up(found.trim_cm * (if trim < 0.0 { -1 } else { 1 }), trim.abs() * 100.0)
  if gm > 0.01 {
    tenths = found.list_tenths else panic("she's upright")
    expect is_rounded_up(tenths * (if list < 0.0 { -1 } else { 1 }), list.abs() * 10.0)
  }
}
