// The stability model as a textbook would give it, box by box and with nothing rounded. Only claims
// use it. It shares no sum, table or limit with stability.stet, so that one slip can't change both.
import ./cargo { Container, Port }
import ./ship { Stack, stack_count }
import ./tanks { Ballast, Water }
import ./voyage

// A weight in tonnes, and its moments about the keel, the tipping center and the centerline, and
// the moment of its free surface.
pub spec data Moments {
  tonnes: Int,
  upward: Int,
  aftward: Int,
  to_starboard: Int,
  free_surface: Int = 0,
}

pub spec fn Moments.plus(self, other: Moments) -> Moments {
  Moments {
    tonnes: @tonnes + other.tonnes,
    upward: @upward + other.upward,
    aftward: @aftward + other.aftward,
    to_starboard: @to_starboard + other.to_starboard,
    free_surface: @free_surface + other.free_surface,
  }
}

pub spec type End = sailing | arriving

// She leaves Hythe with 200 t of fuel, and burns 40 t on each leg.
spec fn of_fuel(leg: Port, end: End) -> Moments {
  legs_behind_her = Int(leg) + Int(end is :arriving)
  tonnes = 200 - 40 * legs_behind_her
  Moments { tonnes, upward: tonnes * 80, aftward: tonnes * 2000, to_starboard: 0 }
}

// The end tanks hold 100 t, 2 m up and 36 m from the tipping center, with a free surface of 50 t·m.
// The side tanks hold 200 t, 0.7 m up and 4.5 m from the centerline, with one of 200 t·m.
pub spec fn of_water(water: Water) -> Moments {
  (fore, aft) = (water.tonnes(:fore), water.tonnes(:aft))
  (port, starboard) = (water.tonnes(:port), water.tonnes(:starboard))
  slack_ends = Int(fore is not 0 | 100) + Int(aft is not 0 | 100)
  slack_sides = Int(port is not 0 | 200) + Int(starboard is not 0 | 200)
  Moments {
    tonnes: fore + port + starboard + aft,
    upward: 200 * (fore + aft) + 70 * (port + starboard),
    aftward: 3600 * (aft - fore),
    to_starboard: 450 * (starboard - port),
    free_surface: 100 * (50 * slack_ends + 200 * slack_sides),
  }
}

// Tiers are 2.6 m apart, bays 13 m and rows 2.5 m, and a hatch cover is 0.5 m thick.
pub spec fn of_box(box: Container, stack: Stack, height: Int) -> Moments {
  tier = ship.bottom_tier(stack) + height
  cover_cm = if tier >= 3 { 50 } else { 0 }
  Moments {
    tonnes: box.tonnes,
    upward: box.tonnes * (280 + cover_cm + 260 * tier),
    aftward: box.tonnes * (1300 * ship.bay_of(stack) - 2700),
    to_starboard: box.tonnes * (250 * ship.row_of(stack) - 625),
  }
}

pub spec fn of_stack(boxes: [Container], stack: Stack) -> Moments {
  claim result.tonnes >= 0

  top = boxes.last() else return Moments { tonnes: 0, upward: 0, aftward: 0, to_starboard: 0 }
  of_stack(boxes[..boxes.size - 1], stack).plus(of_box(top, stack, boxes.size - 1))
}

// The ship with these stacks aboard, and no fuel or water. She weighs 3,300 t herself.
pub spec fn without_fuel(aboard: [List<Container>]) -> Moments {
  require aboard.size <= stack_count
  claim result.tonnes >= 3300

  boxes = aboard.last()
    else return Moments { tonnes: 3300, upward: 3300 * 665, aftward: 3300 * 20, to_starboard: 0 }

  without_fuel(aboard[..aboard.size - 1]).plus(of_stack(boxes, aboard.size - 1))
}

pub spec fn afloat(dry: Moments, water: Water, leg: Port, end: End) -> Moments {
  dry.plus(of_water(water)).plus(of_fuel(leg, end))
}

// The ship with these stacks and this water aboard, and the fuel that she has at one end of a leg.
pub spec fn of_ship(aboard: [List<Container>], water: Water, leg: Port, end: End) -> Moments {
  require aboard.size <= stack_count

  afloat(without_fuel(aboard), water, leg, end)
}

pub spec fn on_leg(departure: [List<Container>], water: Water, leg: Port, end: End) -> Moments {
  require departure.size <= stack_count

  of_ship(voyage.cargo_on_leg(departure, leg), water, leg, end)
}

// GM in centimeters, times 22 times her weight. GM = KB + BM - KG, where KB is half the draft, she
// sinks a centimeter for each 11 t, and BM is 2,750,000 divided by her weight. Slack tanks lower
// it by their free surface divided by her weight.
pub spec fn Moments.scaled_gm(self) -> Int {
  @tonnes * @tonnes + 22 * (2_750_000 - @upward) - 22 * @free_surface
}

// The list in tenths of a degree, times `scaled_gm`.
pub spec fn Moments.scaled_list(self) -> Int { 573 * 22 * @to_starboard }

// She needs 0.50 m of GM, a trim from 0.30 m by the head to 1.20 m by the stern, and at most 3
// degrees of list. A moment of 6,000 trims her by a centimeter. Her draft may be 5.50 m at most.
pub spec fn Moments.is_within_limits(self) -> Bool {
  @has_enough_gm()
    and -30 * 6000 <= @aftward <= 120 * 6000
    and @is_upright_enough()
    and @tonnes <= 550 * 11
}

spec fn Moments.has_enough_gm(self) -> Bool { @scaled_gm() >= 50 * 22 * @tonnes }

spec fn Moments.is_upright_enough(self) -> Bool {
  -30 * @scaled_gm() <= @scaled_list() <= 30 * @scaled_gm()
}

// Her GM and her list are never outside their limits only as she sails, whatever is aboard.
pub proof fn gm_and_list_are_worst_on_arrival(aboard: [List<Container>], water: Water, leg: Port) {
  require aboard.size <= stack_count

  spec sailing = of_ship(aboard, water, leg, :sailing)
  spec arriving = of_ship(aboard, water, leg, :arriving)
  claim if arriving.has_enough_gm() { sailing.has_enough_gm() }
  claim if arriving.is_upright_enough() { sailing.is_upright_enough() }
}

pub spec fn is_stable_on(departure: [List<Container>], water: Water, leg: Port) -> Bool {
  require departure.size <= stack_count

  on_leg(departure, water, leg, :sailing).is_within_limits()
    and on_leg(departure, water, leg, :arriving).is_within_limits()
}

pub spec fn is_stable_on_every_leg(departure: [List<Container>], ballast: Ballast) -> Bool {
  require departure.size <= stack_count

  every leg: Port { is_stable_on(departure, ballast.on(leg), leg) }
}
