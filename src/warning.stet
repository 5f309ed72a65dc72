// Chooses the warning, which is the last line of the message. It's about the file, or else a fault,
// which is a limit of GM, trim, list or draft that she's outside, or else an overloaded stack.
import ./app { App }
import ./plan
import ./scene { Scene }
import ./stability { LegFault }
import ./textbook
import ./verdict
import ./voyage
import ./wording

pub fn choose(app: App, shown: Scene) -> Text? { app.saving.warning() else about_ship(app, shown) }

fn about_ship(app: App, shown: Scene) -> Text? {
  // It never names another leg while the one on the gauges is outside a limit.
  claim if app.suggested_slot() is none
      and shown.leg is some(leg)
      and not textbook.is_stable_on(app.plan.stacks, app.plan.ballast.on(leg), leg) {
    result is some(warning) and warning.starts_with("On the leg to {leg.title}, ")
  }

  // After Dunmere the gauges show her on no leg, and any that's flagged is explained.
  claim if app.suggested_slot() is none
      and shown.leg is none
      and (shown.condition.gm_fault() is not none
        or shown.condition.trim_fault() is not none
        or shown.condition.list_fault() is not none) {
    result is some(warning) and warning.starts_with("Now that she's empty, ")
  }

  // Otherwise there's a warning exactly if the verdict is against her.
  claim if app.suggested_slot() is none
      and (shown.leg is not none or shown.condition.fault() is none) {
    (result is none) == verdict.is_within_limits(app.plan.stacks, app.plan.ballast)
  }

  // A suggestion needs all of the room, and taking it brings the ship within her stability limits.
  if app.suggested_slot() is not none { return none }

  // A fault on the gauges comes first, so that the warning never seems to contradict them.
  stacks = app.plan.stacks
  ballast = app.plan.ballast
  if shown.leg is some(leg) and stability.on_leg(stacks, ballast, leg).fault() is some(fault) {
    return wording.leg_fault(LegFault { leg, fault })
  }

  if shown.leg is none and shown.condition.fault() is some(fault) {
    return wording.fault_when_empty(fault)
  }

  if stability.first_fault(stacks, ballast) is some(found) { return wording.leg_fault(found) }

  // A stack is at its heaviest on the first leg, when every box is aboard.
  prove voyage.cargo_on_leg(stacks, :alder) == stacks
  wording.overloaded_stack(stacks, try plan.overloaded_stacks(stacks).first())
}
