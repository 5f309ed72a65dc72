// Explains a suggested slot or proposed water, or says why there's none. It all has to fit in three
// lines of 80 columns.
import ./advice { Advice, Choice }
import ./cargo { Container, Port }
import ./offer { Loss, Offer }
import ./plan { Plan, Stowage }
import ./ship
import ./stability
import ./tanks { Ballast, Water }
import ./voyage
import ./wording

// Explains the slot that's on offer, or says why there's none.
pub fn of_offer(stowed: Plan, box: Container, found: Advice, offered: Offer) -> Text {
  slot = offered.slot else return why_none(box, found)
  chosen = found.choice_at(slot) else panic("only a safe slot is offered")
  why(stowed.stacks, stowed.ballast, box, found, chosen)
}

// After a correction, a line may go above the advice, and push out its third. It gives the reason
// that the correction was refused, or else the slot that was lost.
pub fn preface(box: Container, lost: Loss?, refusal: Text?) -> Text {
  if refusal is some(reason) { return "{reason}\n" }
  loss = lost else return ""
  "{loss.slot.label()} isn't safe for {box.label()} at {loss.tonnes} t.\n"
}

// Lists the counts that aren't zero.
fn tally(counts: [(Int, Str)]) -> Text {
  counts.filter(((count, _)) => count > 0).map(((count, what)) => "{count} {what}").join(", ")
}

fn unsafe_stacks(found: Advice) -> List<(Int, Str)> {
  [(found.too_heavy, "overloaded"), (found.outside_limits, "outside limits")]
}

// Says how a safe slot compares with the others. One that was kept through a change of weight may
// no longer be the best.
fn rank(found: Advice, chosen: Choice) -> Text {
  level = found.level_with(chosen)
  if found.choices.any(other => other.added_lifts < chosen.added_lifts) {
    "but s now finds a slot with fewer"
  } else if level.any(other => other.unease < chosen.unease) {
    "one of {level.size} such slots"
  } else if level.size > 1 {
    "the steadiest of {level.size} such slots"
  } else {
    "the only such slot that's safe"
  }
}

fn why(stacks: Stowage, ballast: Ballast, box: Container, found: Advice, chosen: Choice) -> Text {
  lifts = if chosen.added_lifts == 0 {
    "no extra lifts"
  } else {
    wording.extra_lifts(chosen.added_lifts)
  }

  choice = "Enter puts {box.label()} in {chosen.slot.label()}: {lifts}, {rank(found, chosen)}."

  trial = advice.with_box(stacks, box, chosen.slot.stack)
  others = tally(unsafe_stacks(found) + [(found.count_with_more_lifts(chosen), "with more lifts")])
  passed_over = if others.is_empty() { "" } else { "\nStacks passed over: {others}." }
  "{choice}\n{margins(trial, ballast, chosen.slot.stack)}{passed_over}"
}

// The stack's weight, and the range of each figure over the whole voyage.
fn margins(trial: Stowage, ballast: Ballast, stack: ship.Stack) -> Text {
  ends = stability.on_voyage(trial, ballast)
  gm = ends.map(end => end.gm_cm).min() else panic("there are legs")
  trim = ends.map(end => end.trim_cm.abs()).max() else panic("there are legs")
  list = ends.map(end => (end.list_tenths else panic("she's upright")).abs()).max()
    else panic("there are legs")
  weight = "Stack {plan.tonnes(trial[stack])} of {ship.max_tonnes(stack)} t."
  "{weight} On every leg: GM ≥ {wording.meters(gm)} m, trim ≤ {wording.meters(trim)} m, list ≤ {wording.degrees(list)}."
}

// Ballast is no help if the stacks are full, or would be overloaded.
pub fn remedy(is_owed_to_limits: Bool) -> Str {
  if is_owed_to_limits { "Restow, or press t for ballast." } else { "Lift or swap others first." }
}

fn why_none(box: Container, found: Advice) -> Text {
  reasons = tally(unsafe_stacks(found))
  if reasons.is_empty() {
    return "There's no slot for {box.description()}. The ship is full."
  }

  "No slot is safe for {box.description()}. {remedy(found.outside_limits > 0)}\nThe stacks with room would end up: {reasons}."
}

// The figures are those that the table and the panel would then give.
pub fn proposal(stacks: Stowage, water: Water, leg: Port) -> Text {
  ends = stability.with_cargo(voyage.arriving_at(stacks, leg), water, leg)
  figures = [
    "GM {wording.meters(ends.arriving.gm_cm)} m",
    "trim {wording.short_trim(ends.sailing).trim()} then {wording.short_trim(ends.arriving).trim()}",
    "list {wording.list(ends.arriving)}",
    "draft {wording.meters(ends.sailing.draft_cm)} m",
  ]

  "Enter sets {leg.title}'s tanks to {wording.tank_levels(water)}.\nThat gives {figures.join(", ")}."
}

pub fn no_water(legs: [Port]) -> Text {
  "No water will do for {legs.map(leg => leg.title).join(" or ")}. Move or lift boxes."
}

// Says what came of taking every leg's proposal, when these legs had none.
pub fn every_leg(hopeless: [Port]) -> Text {
  if hopeless.is_empty() { return "Each leg has the least water that will do." }
  if hopeless.size == Port.all.size { return no_water(hopeless) }
  "{no_water(hopeless)}\nEach other leg has the least water that will do."
}

test "the longest explanations fit in three lines of 80 columns" {
  box = Container { number: 999, destination: :dunmere, tonnes: 32 }
  best = Choice { slot: ship.Slot { stack: 28, height: 0 }, added_lifts: 18, unease: 0.0 }
  rival = each(best, Choice { ..best, unease: -1.0 }, Choice { ..best, added_lifts: 17 })
  found = Advice {
    best,
    choices: List.filled(each(0, 14), rival)
      + [best]
      + List.filled(15, Choice { ..best, added_lifts: 19 }),
    too_heavy: 15,
    outside_limits: 15,
  }

  lines = why(plan.Plan.sample().stacks, tanks.no_ballast, box, found, best)
    .lines()
    .map(line => line.char_count())
  expect lines.size == 3 and lines.all(width => width <= 80)

  // The third line is left for what's wrong with the plan.
  expect why_none(box, found).lines().all(line => line.char_count() <= 80)
}
