// Judges a whole plan, for the words "Within limits".
import ./cargo { Port }
import ./plan { Stowage }
import ./ship
import ./stability
import ./tanks { Ballast }
import ./textbook
import ./voyage

// Whether GM, trim, list, draft and every stack's weight are within their limits, at both ends of
// every leg.
pub spec fn is_within_limits(departure: Stowage, ballast: Ballast) -> Bool {
  textbook.is_stable_on_every_leg(departure, ballast) and every leg: Port {
    every stack in 0..ship.stack_count {
      voyage.cargo_on_leg(departure, leg)[stack].sum(box => box.tonnes) <= plan.weight_limit(stack)
    }
  }
}

pub fn passes(departure: Stowage, ballast: Ballast) -> Bool {
  claim result == is_within_limits(departure, ballast)

  // Every box is aboard on the first leg, and stacks only get lighter after that.
  prove voyage.cargo_on_leg(departure, :alder) == departure
  if stability.first_fault(departure, ballast) is not none { return false }
  for stack in 0..ship.stack_count {
    if plan.is_overloaded(departure, stack) { return false }
  }

  true
}
