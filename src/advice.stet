// Suggests a slot for a box, and keeps the facts that explain the choice.
//
// It tries the top of every stack. Of the slots that are safe, it takes one with the fewest extra
// lifts, and of those, the one that leaves the ship steadiest. It doesn't plan for later boxes.
import ./cargo { Container, Port }
import ./plan { Plan, Stowage }
import ./ship { Slot, Stack, stack_count }
import ./stability { Condition }
import ./tanks { Ballast }
import ./textbook
import ./voyage

// The stacks as they'd be with the box on top of one of them.
pub spec fn stacked(
  stacks: [List<Container>],
  box: Container,
  stack: Int,
) -> List<List<Container>> {
  require 0 <= stack < stacks.size

  stacks.with_item_at(stack, stacks[stack] + [box])
}

pub fn with_box(stacks: Stowage, box: Container, stack: Stack) -> Stowage {
  claim result == stacked(stacks, box, stack)

  var trial = stacks
  trial[stack].push(box)
  trial
}

// Whether the box can go on top of this stack, by the three rules for a suggestion.
pub spec fn is_safe(stacks: Stowage, ballast: Ballast, box: Container, stack: Stack) -> Bool {
  stacks[stack].size < ship.capacity(stack)
    and stacks[stack].sum(below => below.tonnes) + box.tonnes <= plan.weight_limit(stack)
    and textbook.is_stable_on_every_leg(stacked(stacks, box, stack), ballast)
}

pub spec fn has_safe_slot(stacks: Stowage, ballast: Ballast, box: Container) -> Bool {
  any stack in 0..stack_count { is_safe(stacks, ballast, box, stack) }
}

// How many more boxes would be in the way over the whole voyage, with the box on this stack.
pub spec fn lifts_added(stacks: Stowage, box: Container, stack: Stack) -> Int {
  voyage.count_on_voyage(stacked(stacks, box, stack)) - voyage.count_on_voyage(stacks)
}

// Whether this stack is safe for the box, and no safe one would add fewer extra lifts.
pub spec fn is_among_the_best(
  stacks: Stowage,
  ballast: Ballast,
  box: Container,
  stack: Stack,
) -> Bool {
  is_safe(stacks, ballast, box, stack) and every other in 0..stack_count {
    if is_safe(stacks, ballast, box, other) {
      lifts_added(stacks, box, stack) <= lifts_added(stacks, box, other)
    }
  }
}

type Objection = full | too_heavy | outside_limits

fn objection(stacks: Stowage, ballast: Ballast, box: Container, stack: Stack) -> Objection? {
  claim (result is none) == is_safe(stacks, ballast, box, stack)

  if stacks[stack].size >= ship.capacity(stack) { return :full }
  if plan.tonnes(stacks[stack]) + box.tonnes > ship.max_tonnes(stack) { return :too_heavy }
  if stability.first_fault(with_box(stacks, box, stack), ballast) is not none {
    return :outside_limits
  }

  none
}

// Whether a stack has the room and the strength for a box on the quay, and it's only GM, trim, list
// or draft that rules it out.
pub fn is_held_back_by_limits(stowed: Plan) -> Bool {
  for box in stowed.quay {
    for stack in 0..stack_count {
      if objection(stowed.stacks, stowed.ballast, box, stack) == :outside_limits { return true }
    }
  }

  false
}

// A light ship has so much GM that it would hardly count beside trim and list, and the first, heavy
// boxes would go on deck to balance her. Later boxes can mend a trim or a list, but can't win that
// GM back. This is a tuned figure: 20 loads all of the sample, where 15 leaves 8 boxes and 1
// leaves 17.
const gm_emphasis = 20.0

// Says how far a safe condition is from an ideal one. Each part is a share of the way to its limit.
// They're squared, so that whichever is nearest to its limit counts the most.
pub fn unease(condition: Condition) -> F64 {
  ideal_trim_cm = (stability.max_stern_trim_cm - stability.max_head_trim_cm) / 2
  trim = F64(condition.trim_cm - ideal_trim_cm) / F64(stability.max_stern_trim_cm - ideal_trim_cm)
  list = F64(condition.list_tenths else panic("she's upright")) / F64(stability.max_list_tenths)
  gm = F64(stability.min_gm_cm) / F64(condition.gm_cm)
  trim * trim + list * list + gm_emphasis * gm * gm
}

pub data Choice { slot: Slot, added_lifts: Int, unease: F64 }

pub data Advice {
  best: Choice?,
  choices: List<Choice>,  // every safe slot, including the best
  // These count the other stacks that have room, by what was found there.
  too_heavy: Int,
  outside_limits: Int,
}

// Returns none if the slot isn't one of the safe ones.
pub fn Advice.choice_at(self, slot: Slot) -> Choice? {
  @choices.first_where(choice => choice.slot == slot)
}

// The safe slots that add as many extra lifts as this one, including itself.
pub fn Advice.level_with(self, chosen: Choice) -> List<Choice> {
  @choices.filter(choice => choice.added_lifts == chosen.added_lifts)
}

pub fn Advice.count_with_more_lifts(self, chosen: Choice) -> Int {
  @choices.count(choice => choice.added_lifts > chosen.added_lifts)
}

fn rate(
  stacks: Stowage,
  ballast: Ballast,
  box: Container,
  stack: Stack,
  lifts_before: Int,
) -> Choice {
  claim result.slot == Slot { stack, height: stacks[stack].size }
  claim result.added_lifts == voyage.count_on_voyage(stacked(stacks, box, stack)) - lifts_before

  trial = with_box(stacks, box, stack)
  Choice {
    slot: Slot { stack, height: stacks[stack].size },
    added_lifts: voyage.total_extra_lifts(trial) - lifts_before,
    unease: stability.on_voyage(trial, ballast).map(condition => unease(condition)).sum(),
  }
}

pub fn advise(stacks: Stowage, ballast: Ballast, box: Container) -> Advice {
  // The slot is right on top of its stack, and is safe at both ends of every leg.
  claim if result.best is some(best) {
    best.slot.height == stacks[best.slot.stack].size
      and is_safe(stacks, ballast, box, best.slot.stack)
  }

  // Nor is that stack too heavy on any later leg.
  claim if result.best is some(best) {
    every leg: Port {
      voyage.cargo_on_leg(stacked(stacks, box, best.slot.stack), leg)[best.slot.stack]
          .sum(each => each.tonnes)
        <= plan.weight_limit(best.slot.stack)
    }
  }

  // It counts the extra lifts that the slot adds, and no safe slot adds fewer.
  claim if result.best is some(best) {
    best.added_lifts == lifts_added(stacks, box, best.slot.stack)
      and is_among_the_best(stacks, ballast, box, best.slot.stack)
  }

  // The choices are the tops of the safe stacks, and none is left out.
  claim every choice in result.choices {
    choice.slot.height == stacks[choice.slot.stack].size
      and is_safe(stacks, ballast, box, choice.slot.stack)
  }

  claim every stack in 0..stack_count {
    if is_safe(stacks, ballast, box, stack) {
      result.choices.any(choice => choice.slot.stack == stack)
    }
  }

  // It only gives up if no stack is safe.
  claim (result.best is not none) == has_safe_slot(stacks, ballast, box)

  lifts_before = voyage.total_extra_lifts(stacks)
  var choices = List<Choice>(), too_heavy = 0, outside_limits = 0
  for stack in 0..stack_count {
    invariant every choice in choices {
      choice.slot.height == stacks[choice.slot.stack].size
        and is_safe(stacks, ballast, box, choice.slot.stack)
        and choice.added_lifts == lifts_added(stacks, box, choice.slot.stack)
    }

    invariant every earlier in 0..stack {
      if is_safe(stacks, ballast, box, earlier) {
        choices.any(choice => choice.slot.stack == earlier)
      }
    }

    match objection(stacks, ballast, box, stack) {
      none => choices.push(rate(stacks, ballast, box, stack, lifts_before))
      some(:full) => {}
      some(:too_heavy) => too_heavy += 1
      some(:outside_limits) => outside_limits += 1
    }
  }

  fewest = choices.map(choice => choice.added_lifts).min()
  best = choices.filter(choice => choice.added_lifts == fewest).min_by(choice => choice.unease)
  Advice { best, choices, too_heavy, outside_limits }
}

// Whether boxes have only been added, on top of those that were there.
spec fn has_grown_into(earlier: Stowage, later: Stowage) -> Bool {
  every stack in 0..stack_count { earlier[stack].is_prefix_of(later[stack]) }
}

// Takes the suggestion for each box on the quay in turn, and passes over any that has none.
fn load_in_turn(edit stowed: Plan) {
  claim stowed.quay.size < (old stowed).quay.size or identical(stowed, old stowed)
  claim (stowed.quay.size < (old stowed).quay.size) == any box in (old stowed).quay {
    has_safe_slot((old stowed).stacks, (old stowed).ballast, box)
  }

  waiting = copy stowed.quay
  for box in waiting {
    best = advise(stowed.stacks, stowed.ballast, box).best else continue
    _ = stowed.place(box, best.slot.stack) catch _ { panic("a suggested slot is free") }
  }
}

// Takes suggestions until no box on the quay has one. Loading one box can make a slot safe for
// another that was passed over, so it may go down the list several times.
pub fn load_the_rest(edit stowed: Plan) {
  // Each box that it places goes in one of the best slots for it at the time.
  claim before Plan.place(current, box, stack) {
    is_among_the_best(current.stacks, current.ballast, box, stack)
  }

  // No box that's left on the quay has a safe slot.
  claim every box in stowed.quay { not has_safe_slot(stowed.stacks, stowed.ballast, box) }

  // So it loads something if it can.
  claim (stowed.quay.size < (old stowed).quay.size) == any box in (old stowed).quay {
    has_safe_slot((old stowed).stacks, (old stowed).ballast, box)
  }

  // The boxes that were aboard stay where they were.
  claim stowed.cargo == (old stowed).cargo and has_grown_into((old stowed).stacks, stowed.stacks)

  // It counts the water as it's set, and never changes it.
  claim stowed.ballast == (old stowed).ballast

  // It never makes a safe plan unsafe.
  claim if textbook.is_stable_on_every_leg((old stowed).stacks, (old stowed).ballast) {
    textbook.is_stable_on_every_leg(stowed.stacks, stowed.ballast)
  }

  claim every stack in 0..stack_count {
    stowed.stacks[stack] == (old stowed).stacks[stack]
      or not plan.is_overloaded(stowed.stacks, stack)
  }

  loop {
    invariant identical(stowed, old stowed)
      or (stowed.quay.size < (old stowed).quay.size and any box in (old stowed).quay {
        has_safe_slot((old stowed).stacks, (old stowed).ballast, box)
      })

    decreases stowed.quay.size

    waiting = stowed.quay.size
    load_in_turn(edit stowed)
    if stowed.quay.size == waiting { return }
  }
}
