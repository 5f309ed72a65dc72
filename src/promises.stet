// What each key promises, given the state before it and after it. Only claims use these.
part of controls

// While planning

// Whether the selected box is heavier by this much and is still selected, and nothing else in the
// plan has changed. If there's no box, or it can't weigh that, there's no change to undo.
spec fn has_corrected(before: App, after: App, tonnes: Int) -> Bool {
  if before.selected_box() is some(box) and 4 <= box.tonnes + tonnes <= 32 {
    plan.is_reweighed(before.plan, after.plan, box, box.tonnes + tonnes)
      and after.selected_box() == Container { ..box, tonnes: box.tonnes + tonnes }
      and after.past.size == before.past.size + 1
      and after.past.last() is some(version)
      and version.plan == before.plan
  } else {
    after.plan == before.plan and after.selected == before.selected and after.past == before.past
  }
}

// Advice goes on whether or not a slot was safe, and suggests one whenever one is.
spec fn has_gone_on_advising(before: App, after: App) -> Bool {
  if is_advising(before) and after.selected_box() is not none {
    is_advising(after) and suggests_if_it_can(after)
  }
}

// A suggestion is kept exactly if its slot is safe at the new weight.
spec fn has_kept_slot_if_safe(before: App, after: App) -> Bool {
  if before.suggestion_stands() and before.suggested_slot() is some(slot) {
    after.selected_box() is some(box)
      and suggests(after, slot)
        == advice.is_safe(after.plan.stacks, after.plan.ballast, box, slot.stack)
  }
}

// The advice keeps the last slot that was lost, and the weight then, until it's suggested again.
spec fn has_remembered_loss(before: App, after: App) -> Bool {
  if is_advising(after) and after.selected_box() is some(box) {
    loss_in(after) == match before.suggested_slot() {
      some(slot) if not suggests(after, slot) => Loss { slot, tonnes: box.tonnes }
      none if loss_in(before) is some(loss) and suggests(after, loss.slot) => none
      else => loss_in(before)
    }
  }
}

// A slot is suggested for the selected box whenever one is safe, and nothing is changed.
spec fn has_advised(before: App, after: App) -> Bool {
  suggests_if_it_can(after)
    and after.suggestion_stands()
    and after.plan == before.plan
    and after.selected == before.selected
}

// If a slot was suggested, the only change to the ship is that the selected box is now in it, and
// that's safe.
spec fn has_taken_suggestion(before: App, after: App) -> Bool {
  if before.suggestion_stands() and before.suggested_slot() is some(slot) {
    before.selected_box() is some(box)
      and after.plan.stacks == advice.stacked(before.plan.stacks, box, slot.stack)
      and plan.box_at(after.plan.stacks, slot) == box
      and after.plan.stacks[slot.stack].sum(each => each.tonnes) <= plan.weight_limit(slot.stack)
      and textbook.is_stable_on_every_leg(after.plan.stacks, after.plan.ballast)
  }
}

// Something is loaded if anything could be, and no box that's left on the quay has a safe slot.
spec fn has_loaded_the_rest(before: App, after: App) -> Bool {
  (after.plan.quay.size < before.plan.quay.size) == can_load_any(before) and not can_load_any(after)
}

// Unless + or - kept it, no safe slot adds fewer extra lifts than the one suggested.
spec fn is_best_or_kept(before: App, after: App, key: Key) -> Bool {
  if after.suggested_slot() is some(slot) {
    (key is :char('+' | '-') and suggests(before, slot))
      or (after.selected_box() is some(box)
        and advice.is_among_the_best(after.plan.stacks, after.plan.ballast, box, slot.stack))
  }
}

// In the ballast panel

// Whether the cursor's tank now has what this key asks for, and every other tank is as it was.
spec fn has_pumped(before: App, after: App, cursor: TankCursor, key: Key) -> Bool {
  had = before.plan.ballast.on(cursor.leg).tonnes(cursor.tank)
  size = if cursor.tank is :fore | :aft { 100 } else { 200 }
  asked = match key {
    :char('+') => min(had + 10, size)
    :char('-') => max(had - 10, 0)
    :char('f') => size
    else => 0
  }

  every leg: Port {
    every tank: Tank {
      after.plan.ballast.on(leg).tonnes(tank)
        == if cursor == TankCursor { leg, tank } {
          asked
        } else {
          before.plan.ballast.on(leg).tonnes(tank)
        }
    }
  }
}

// Water is proposed whenever some will do, and nothing is changed.
spec fn has_proposed(before: App, after: App, leg: Port) -> Bool {
  (after.notice is some(:proposed(_, _))) == ballast_advice.can_be_ballasted(after.plan.stacks, leg)
    and after.proposal_stands()
    and after.plan == before.plan
    and after.stage == before.stage
}

// If water was proposed, this leg now has it, and every other is as it was.
spec fn has_taken_proposal(before: App, after: App, leg: Port) -> Bool {
  if before.proposal_stands() and before.notice is some(:proposed(water, _)) {
    every each: Port {
      after.plan.ballast.on(each) == if each == leg { water } else { before.plan.ballast.on(each) }
    }
  }
}

spec fn has_ballasted_every_leg(before: App, after: App) -> Bool {
  ballast_advice.has_taken_proposals(after.plan.stacks, before.plan.ballast, after.plan.ballast)
}

// At any stage

// A plan that was stable on every leg still is.
spec fn has_stayed_stable(before: App, after: App) -> Bool {
  if textbook.is_stable_on_every_leg(before.plan.stacks, before.plan.ballast) {
    textbook.is_stable_on_every_leg(after.plan.stacks, after.plan.ballast)
  }
}

// Undo can only go back to the last version.
spec fn has_gone_back_at_most_once(before: App, after: App) -> Bool {
  after.plan == before.plan or (before.past.last() is some(version) and after.plan == version.plan)
}

// Only + and - change a weight, and only while planning. No box moves in the ballast panel, and no
// water changes outside it.
spec fn has_kept_to_its_stage(before: App, after: App, key: Key) -> Bool {
  (after.plan.cargo == before.plan.cargo or (key is :char('+' | '-') and before.stage is :planning))
    and if before.stage is :ballasting(_) {
      after.plan.stacks == before.plan.stacks and after.plan.quay == before.plan.quay
    } else {
      after.plan.ballast == before.plan.ballast
    }
}

// Terms that several promises share

spec fn is_advising(app: App) -> Bool { app.notice is some(:advised(_, _)) }
spec fn suggests(app: App, slot: Slot) -> Bool { app.suggested_slot() == slot }

spec fn loss_in(app: App) -> Loss? {
  if app.notice is some(:advised(offered, _)) { offered.lost } else { none }
}

spec fn suggests_if_it_can(app: App) -> Bool {
  (app.suggested_slot() is not none)
    == (app.selected_box() is some(box)
      and advice.has_safe_slot(app.plan.stacks, app.plan.ballast, box))
}

spec fn can_load_any(app: App) -> Bool {
  any box in app.plan.quay { advice.has_safe_slot(app.plan.stacks, app.plan.ballast, box) }
}
