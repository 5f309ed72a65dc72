// A simplified model of how the ship floats. It's for practice, and must not be used on a real one.
//
// The hull is treated as a box, and angles as small. Everything is in whole numbers, and each
// figure is rounded toward danger, so one that's shown inside its limit really is inside it.
import ./cargo { Container, Port }
import ./plan { Stowage }
import ./ship { Slot, stack_count }
import ./tanks { Ballast, Tank, Water }
import ./textbook { Moments }
import ./voyage

pub const min_gm_cm = 50
pub const max_head_trim_cm = 30
pub const max_stern_trim_cm = 120
pub const max_list_tenths = 30  // of a degree
pub const max_draft_cm = 550    // her load line

const tonnes_per_cm_of_draft = 11
const trim_moment_per_cm = 6000      // in tonne-centimeters, like all of the moments here
const waterplane_moment = 2_750_000  // BM, the metacenter's height above buoyancy, times the weight
const tenths_per_radian = 573

// A weight, and its moments about the keel, the tipping center and the centerline. Water that
// can run from side to side also has a free surface, which is a moment too.
pub data Weight { tonnes: Int, upward: Int, aftward: Int, to_starboard: Int, free_surface: Int }

pub spec fn Weight.exact(self) -> Moments {
  Moments {
    tonnes: @tonnes,
    upward: @upward,
    aftward: @aftward,
    to_starboard: @to_starboard,
    free_surface: @free_surface,
  }
}

fn weight_at(tonnes: Int, up_cm: Int, aft_cm: Int, starboard_cm: Int = 0) -> Weight {
  Weight {
    tonnes,
    upward: tonnes * up_cm,
    aftward: tonnes * aft_cm,
    to_starboard: tonnes * starboard_cm,
    free_surface: 0,
  }
}

fn Weight.plus(self, other: Weight) -> Weight {
  Weight {
    tonnes: @tonnes + other.tonnes,
    upward: @upward + other.upward,
    aftward: @aftward + other.aftward,
    to_starboard: @to_starboard + other.to_starboard,
    free_surface: @free_surface + other.free_surface,
  }
}

// The ship herself, with her tanks empty.
const empty_ship = weight_at(3300, up_cm: 665, aft_cm: 20)

// What she has as she sails on a leg, and as she arrives.
table fuel_tonnes(leg: Port) -> (Int, Int) {
  :alder   => (200, 160)
  :brora   => (160, 120)
  :corran  => (120, 80)
  :dunmere => (80, 40)
}

fn fuel(tonnes: Int) -> Weight { weight_at(tonnes, up_cm: 80, aft_cm: 2000) }

fn tank_weight(water: Water, tank: Tank) -> Weight {
  tonnes = water.tonnes(tank)
  (weight, free_surface) = match tank {
    :fore => (weight_at(tonnes, up_cm: 200, aft_cm: -3600), 5000)
    :port => (weight_at(tonnes, up_cm: 70, aft_cm: 0, starboard_cm: -450), 20_000)
    :starboard => (weight_at(tonnes, up_cm: 70, aft_cm: 0, starboard_cm: 450), 20_000)
    :aft => (weight_at(tonnes, up_cm: 200, aft_cm: 3600), 5000)
  }

  if water.is_slack(tank) { Weight { ..weight, free_surface } } else { weight }
}

fn water_weight(water: Water) -> Weight {
  claim result.exact() == textbook.of_water(water)

  tank_weight(water, :fore)
    .plus(tank_weight(water, :port))
    .plus(tank_weight(water, :starboard))
    .plus(tank_weight(water, :aft))
}

fn box_weight(box: Container, slot: Slot) -> Weight {
  claim result.exact() == textbook.of_box(box, slot.stack, slot.height)

  weight_at(
    box.tonnes,
    up_cm: [280, 540, 800, 1110, 1370, 1630][slot.tier()],
    aft_cm: [-2700, -1400, -100, 1200, 2500][ship.bay_of(slot.stack)],
    starboard_cm: [-625, -375, -125, 125, 375, 625][ship.row_of(slot.stack)],
  )
}

// Returns the weight of the ship and her cargo, with no fuel or water.
pub fn weight_without_fuel(aboard: Stowage) -> Weight {
  // Every box is counted once, in its own slot, along with the ship herself.
  claim result.exact() == textbook.without_fuel(aboard)

  var total = empty_ship
  for stack in 0..stack_count {
    invariant total.exact() == textbook.without_fuel(aboard[..stack])

    for height, box in aboard[stack] {
      invariant total.exact() == textbook.without_fuel(aboard[..stack])
        .plus(textbook.of_stack(aboard[stack][..height], stack))

      total = total.plus(box_weight(box, Slot { stack, height }))
    }
  }

  total
}

pub data Condition {
  tonnes: Int,
  draft_cm: Int,
  gm_cm: Int,         // The metacentric height, which says how firmly she comes back upright.
  trim_cm: Int,       // This is positive when the stern is deeper.
  list_tenths: Int?,  // This is positive to starboard, and none if she can't stay upright at all.
}

pub type Fault = low_gm | by_head | by_stern | list_to_port | list_to_starboard | too_deep

pub fn Condition.gm_fault(self) -> Fault? {
  if @gm_cm < min_gm_cm { :low_gm } else { none }
}

pub fn Condition.trim_fault(self) -> Fault? {
  if @trim_cm < -max_head_trim_cm { return :by_head }
  if @trim_cm > max_stern_trim_cm { :by_stern } else { none }
}

pub fn Condition.list_fault(self) -> Fault? {
  list = @list_tenths else return :low_gm
  if list < -max_list_tenths { return :list_to_port }
  if list > max_list_tenths { :list_to_starboard } else { none }
}

pub fn Condition.draft_fault(self) -> Fault? {
  if @draft_cm > max_draft_cm { :too_deep } else { none }
}

fn Condition.balance_fault(self) -> Fault? { @gm_fault() else @trim_fault() else @list_fault() }
pub fn Condition.fault(self) -> Fault? { @balance_fault() else @draft_fault() }

// Whether `rounded` is `amount / divisor`, or the next whole number further from zero.
spec fn is_rounded_outward(rounded: Int, amount: Int, divisor: Int) -> Bool {
  if amount < 0 {
    rounded * divisor <= amount < (rounded + 1) * divisor
  } else {
    (rounded - 1) * divisor < amount <= rounded * divisor
  }
}

// Whether these are the textbook's figures, each rounded toward danger, and that rounding neither
// hides a fault nor makes one up.
pub spec fn Condition.matches(self, exact: Moments) -> Bool {
  @tonnes == exact.tonnes
    and is_rounded_outward(@draft_cm, exact.tonnes, 11)
    and @gm_cm * 22 * exact.tonnes <= exact.scaled_gm() < (@gm_cm + 1) * 22 * exact.tonnes
    and is_rounded_outward(@trim_cm, exact.aftward, 6000)
    and match @list_tenths {
      some(list) =>
        exact.scaled_gm() > 0 and is_rounded_outward(list, exact.scaled_list(), exact.scaled_gm())
      none => exact.scaled_gm() <= 0
    }
    and (@fault() is none) == exact.is_within_limits()
}

fn divide_away_from_zero(amount: Int, divisor: Int) -> Int {
  require divisor > 0
  claim is_rounded_outward(result, amount, divisor)
  claim (-max_list_tenths <= result <= max_list_tenths)
    == (-max_list_tenths * divisor <= amount <= max_list_tenths * divisor)

  if amount < 0 { amount.floor_div(divisor) } else { amount.ceil_div(divisor) }
}

fn condition_of(weight: Weight) -> Condition {
  require weight.tonnes > 0
  claim result.matches(weight.exact())

  // GM = KB + BM - KG - free surface / weight, where KB is half the draft. This is GM times `scale`
  // times the weight, which clears all of the fractions.
  scale = 2 * tonnes_per_cm_of_draft
  scaled_gm = weight.tonnes * weight.tonnes
    + scale * (waterplane_moment - weight.upward - weight.free_surface)
  heel = tenths_per_radian * scale * weight.to_starboard
  gm_cm = scaled_gm.floor_div(scale * weight.tonnes)
  Condition {
    tonnes: weight.tonnes,
    draft_cm: weight.tonnes.ceil_div(tonnes_per_cm_of_draft),
    gm_cm,
    trim_cm: divide_away_from_zero(weight.aftward, trim_moment_per_cm),
    list_tenths: if scaled_gm > 0 { divide_away_from_zero(heel, scaled_gm) } else { none },
  }
}

// How she floats at each end of a leg. The fuel that she burns on the way is low down and aft, so
// she's deeper by the stern as she sails, and less steady as she arrives.
pub data Ends { sailing: Condition, arriving: Condition }

pub fn Ends.both(self) -> [Condition; 2] { [@sailing, @arriving] }

// The load line comes after GM, trim and list, whichever end those are at.
pub fn Ends.fault(self) -> Fault? {
  @arriving.balance_fault() else @sailing.fault() else @arriving.draft_fault()
}

// Returns how the ship floats once this water and a leg's fuel are added to her `dry` weight.
pub fn afloat(dry: Weight, water: Water, leg: Port) -> Ends {
  require dry.tonnes > 0
  claim result.sailing.matches(textbook.afloat(dry.exact(), water, leg, :sailing))
  claim result.arriving.matches(textbook.afloat(dry.exact(), water, leg, :arriving))

  laden = dry.plus(water_weight(water))
  (at_sailing, on_arrival) = fuel_tonnes(leg)
  Ends {
    sailing: condition_of(laden.plus(fuel(at_sailing))),
    arriving: condition_of(laden.plus(fuel(on_arrival))),
  }
}

// Returns how the ship floats with this cargo and water, and this leg's fuel.
pub fn with_cargo(aboard: Stowage, water: Water, leg: Port) -> Ends {
  claim result.sailing.matches(textbook.of_ship(aboard, water, leg, :sailing))
  claim result.arriving.matches(textbook.of_ship(aboard, water, leg, :arriving))

  afloat(weight_without_fuel(aboard), water, leg)
}

// Returns how the ship floats on a leg, with the cargo and the water that she has then.
pub fn on_leg(departure: Stowage, ballast: Ballast, leg: Port) -> Ends {
  claim result.sailing.matches(textbook.on_leg(departure, ballast.on(leg), leg, :sailing))
  claim result.arriving.matches(textbook.on_leg(departure, ballast.on(leg), leg, :arriving))

  with_cargo(voyage.arriving_at(departure, leg), ballast.on(leg), leg)
}

// Returns how the ship floats at both ends of every leg.
pub fn on_voyage(departure: Stowage, ballast: Ballast) -> List<Condition> {
  Port.all.flat_map(leg => on_leg(departure, ballast, leg).both())
}

pub data LegFault { leg: Port, fault: Fault }

// Returns the first thing that's outside the limits, on the first leg that has one at either end.
pub fn first_fault(departure: Stowage, ballast: Ballast) -> LegFault? {
  claim (result is none) == textbook.is_stable_on_every_leg(departure, ballast)
  claim if result is some(found) {
    not textbook.is_stable_on(departure, ballast.on(found.leg), found.leg)
  }

  for leg in Port.all {
    if on_leg(departure, ballast, leg).fault() is some(fault) { return LegFault { leg, fault } }
  }

  none
}
