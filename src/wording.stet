// Puts figures and faults into words.
import ./cargo { Port }
import ./plan { Stowage }
import ./ship
import ./stability { Condition, Fault, LegFault }
import ./tanks { Ballast, Tank, Water }
import ./voyage

fn by_sign(number: Int, negative: Str, zero: Str, positive: Str) -> Text {
  if number < 0 { negative } else if number == 0 { zero } else { positive }
}

pub fn meters(cm: Int) -> Text {
  "{by_sign(cm, "-", "", "")}{cm.abs() / 100}.{(cm.abs() % 100).zero_pad(2)}"
}

// The model treats angles as small, so a larger one than this only means that she leans a long way.
const max_shown_degrees = 15

pub fn degrees(tenths: Size) -> Text {
  claim if tenths > 150 { result == ">15°" } else { result == "{tenths / 10}.{tenths % 10}°" }

  if tenths > 10 * max_shown_degrees { return ">{max_shown_degrees}°" }
  "{tenths / 10}.{tenths % 10}°"
}

pub fn trim(condition: Condition) -> Text {
  "{meters(condition.trim_cm.abs())} m{by_sign(condition.trim_cm, " fwd", "", " aft")}"
}

pub fn short_trim(condition: Condition) -> Text {
  "{meters(condition.trim_cm.abs())}{by_sign(condition.trim_cm, "F", " ", "A")}"
}

pub fn list(condition: Condition) -> Text {
  // A list beyond 15° has its side, and no figure.
  claim match condition.list_tenths {
    none => result == "capsizes"
    some(tenths) if tenths < -150 => result == ">15° port"
    some(tenths) if tenths > 150 => result == ">15° stbd"
    else => true
  }

  tenths = condition.list_tenths else return "capsizes"
  "{degrees(tenths.abs())}{by_sign(tenths, " port", "", " stbd")}"
}

pub fn short_list(condition: Condition) -> Text {
  // A list beyond 15° has its side, and no figure.
  claim match condition.list_tenths {
    none => result == "keels"
    some(tenths) if tenths < -150 => result == ">15°P"
    some(tenths) if tenths > 150 => result == ">15°S"
    else => true
  }

  tenths = condition.list_tenths else return "keels"
  "{degrees(tenths.abs())}{by_sign(tenths, "P", " ", "S")}"
}

// What's wrong, and what would mend it while she has cargo.
table symptom_and_remedy(fault: Fault) -> (Str, Str) {
  :low_gm            => ("GM is too low.", "Move weight down into the holds.")
  :by_head           => ("she's too deep at the bow.", "Move weight aft.")
  :by_stern          => ("she's too deep at the stern.", "Move weight forward.")
  :list_to_port      => ("she lists too far to port.", "Move weight to starboard.")
  :list_to_starboard => ("she lists too far to starboard.", "Move weight to port.")
  :too_deep          => ("she's over her load line.", "Take off cargo or ballast.")
}

pub fn leg_fault(found: LegFault) -> Text {
  (symptom, remedy) = symptom_and_remedy(found.fault)
  "On the leg to {found.leg.title}, {symptom} {remedy}"
}

// With no cargo, only her ballast can put her outside a limit.
pub fn fault_when_empty(fault: Fault) -> Text {
  "Now that she's empty, {symptom_and_remedy(fault).0} Pump out ballast."
}

pub fn overloaded_stack(departure: Stowage, stack: ship.Stack) -> Text {
  place = if ship.level_of(stack) is :hold { "in the hold" } else { "on deck" }
  excess = plan.tonnes(departure[stack]) - ship.max_tonnes(stack)
  bay = ship.bay_label(ship.bay_of(stack))
  "The stack {place} in bay {bay}, row {ship.row_label(ship.row_of(stack))}, is {excess} t too heavy."
}

pub fn boxes(count: Int) -> Text { count.with_noun("box", "boxes") }
pub fn extra_lifts(count: Int) -> Text { count.with_noun("extra lift", "extra lifts") }

fn count_for(aboard: Stowage, call: Port) -> Int {
  aboard.sum(stack => stack.count(box => box.destination == call))
}

pub fn arrival(departure: Stowage, call: Port) -> Text {
  shifts = voyage.shifts_at(departure, call)
  on_covers = shifts.count(shift => shift.reason is :on_hatch_cover)
  work = "Arriving at {call.title} with {boxes(count_for(departure, call))} to discharge (↑)"
  if shifts.is_empty() { return "{work}, and nothing in the way." }

  "{work}. That takes {extra_lifts(shifts.size)} (*): {shifts.size - on_covers} on top of that cargo, and {on_covers} more on hatch covers that must open."
}

pub fn after_call(departure: Stowage, call: Port) -> Text {
  left = voyage.after_call(departure, call).sum(stack => stack.size)
  shifted = voyage.extra_lifts(departure, call)
  work = "After {call.title}: {boxes(count_for(departure, call))} discharged, {shifted} shifted and put back (*), {left} still aboard."
  if call != Port.all.last() { return work }

  "{work} The voyage took {extra_lifts(voyage.total_extra_lifts(departure))} in all."
}

pub fn tank_levels(water: Water) -> Text {
  Tank.all.map(tank => "{tank.title} {water.tonnes(tank)} t").join(", ")
}

// Says how much water is pumped at a call to be ready for the next leg, if any is.
pub fn pumping(ballast: Ballast, call: Port) -> Text {
  next = Port.all.get(Int(call) + 1) else return ""
  if ballast.on(next) == ballast.on(call) { return "" }

  gains = Tank.all.map(tank => ballast.on(next).tonnes(tank) - ballast.on(call).tonnes(tank))
  (pumped_in, pumped_out) = (gains.sum(gain => max(gain, 0)), gains.sum(gain => max(-gain, 0)))
  " Ballast: {pumped_in} t pumped in and {pumped_out} t out."
}

pub fn left_behind(count: Size) -> Text {
  if count == 0 { "" } else { " She left {boxes(count)} on the quay." }
}

expect [0, 5, -5, 314, -120].map(cm => meters(cm)) == ["0.00", "0.05", "-0.05", "3.14", "-1.20"]
expect degrees(7) == "0.7°" and degrees(125) == "12.5°"
expect degrees(150) == "15.0°" and degrees(151) == ">15°"
