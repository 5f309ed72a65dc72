// Proposes water for a leg: the least that keeps her within limits, and of that, the steadiest.
//
// More water isn't always better or worse, since a tank costs GM until it's full. So it tries
// every setting, from the least water up.
import ./advice
import ./cargo { Port }
import ./plan { Stowage }
import ./stability { Ends }
import ./tanks { Ballast, Water }
import ./textbook
import ./voyage

pub spec fn can_be_ballasted(stacks: Stowage, leg: Port) -> Bool {
  any water: Water { textbook.is_stable_on(stacks, water, leg) }
}

// Whether this water keeps her within limits at both ends of the leg, and no less would.
pub spec fn is_least_that_will_do(stacks: Stowage, water: Water, leg: Port) -> Bool {
  textbook.is_stable_on(stacks, water, leg) and every other: Water {
    if textbook.is_stable_on(stacks, other, leg) { water.total_tonnes() <= other.total_tonnes() }
  }
}

fn unease(ends: Ends) -> F64 { advice.unease(ends.sailing) + advice.unease(ends.arriving) }

pub fn propose(stacks: Stowage, leg: Port) -> Water? {
  claim if result is some(water) { is_least_that_will_do(stacks, water, leg) }

  // It only gives up if no water will do.
  claim (result is not none) == can_be_ballasted(stacks, leg)

  dry = stability.weight_without_fuel(voyage.arriving_at(stacks, leg))
  for steps in 0..tanks.max_steps + 1 {
    invariant every water: Water {
      if textbook.is_stable_on(stacks, water, leg) { water.total_tonnes() >= 10 * steps }
    }

    var safe = List<Water>()
    ways = tanks.ways_to_share(steps)
    for at, water in ways {
      invariant every each: Water {
        safe.has(each) == (ways[..at].has(each) and textbook.is_stable_on(stacks, each, leg))
      }

      if stability.afloat(dry, water, leg).fault() is none { safe.push(water) }
    }

    if safe.min_by(water => unease(stability.afloat(dry, water, leg))) is some(best) { return best }
  }

  none
}

// Whether each leg now has the least water that will do, or has kept its water if none will.
pub spec fn has_taken_proposals(stacks: Stowage, before: Ballast, after: Ballast) -> Bool {
  every leg: Port {
    if can_be_ballasted(stacks, leg) {
      is_least_that_will_do(stacks, after.on(leg), leg)
    } else {
      after.on(leg) == before.on(leg)
    }
  }
}

// Takes the proposal for every leg, and returns the legs that have none.
pub fn take_proposals(stacks: Stowage, edit ballast: Ballast) -> List<Port> {
  claim has_taken_proposals(stacks, old ballast, ballast)
  claim every leg: Port { result.has(leg) == not can_be_ballasted(stacks, leg) }

  var hopeless = List<Port>()
  for leg in Port.all {
    if propose(stacks, leg) is some(water) { ballast.set(leg, water) } else { hopeless.push(leg) }
  }

  hopeless
}
