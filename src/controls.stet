// What each key does.
import extra/tui { Key }
import ./advice
import ./app { App, Notice, TankCursor }
import ./ballast_advice
import ./cargo { Container, Port }
import ./offer { Loss }
import ./plan
import ./ship
import ./tanks { Tank }
import ./textbook

// Whether the only change to the ship is that the selected box is now in this slot, and that's
// safe.
spec fn has_loaded_safely(before: App, after: App, slot: ship.Slot) -> Bool {
  before.selected_box() is some(box)
    and after.plan.stacks == advice.stacked(before.plan.stacks, box, slot.stack)
    and plan.box_at(after.plan.stacks, slot) == box
    and after.plan.stacks[slot.stack].sum(each => each.tonnes) <= plan.weight_limit(slot.stack)
    and textbook.is_stable_on_every_leg(after.plan.stacks, after.plan.ballast)
}

// Whether the cursor's tank now has what this key asks for, and every other tank is as it was.
spec fn has_pumped(before: App, after: App, cursor: TankCursor, key: Key) -> Bool {
  had = before.plan.ballast.on(cursor.leg).tonnes(cursor.tank)
  size = if cursor.tank is :fore | :aft { 100 } else { 200 }
  asked = match key {
    :char('+') => min(had + 10, size)
    :char('-') => max(had - 10, 0)
    :char('f') => size
    else => 0
  }

  every leg: Port {
    every tank: Tank {
      after.plan.ballast.on(leg).tonnes(tank)
        == if cursor == TankCursor { leg, tank } {
          asked
        } else {
          before.plan.ballast.on(leg).tonnes(tank)
        }
    }
  }
}

// Whether the selected box is heavier by this much and is still selected, and nothing else in the
// plan has changed. If there's no box, or it can't weigh that, there's no change to undo.
spec fn has_corrected(before: App, after: App, tonnes: Int) -> Bool {
  if before.selected_box() is some(box) and 4 <= box.tonnes + tonnes <= 32 {
    plan.is_reweighed(before.plan, after.plan, box, box.tonnes + tonnes)
      and after.selected_box() == Container { ..box, tonnes: box.tonnes + tonnes }
      and after.past.size == before.past.size + 1
      and after.past.last() is some(version)
      and version.plan == before.plan
  } else {
    after.plan == before.plan and after.selected == before.selected and after.past == before.past
  }
}

spec fn suggests(app: App, slot: ship.Slot) -> Bool { app.suggested_slot() == slot }
spec fn is_advising(app: App) -> Bool { app.notice is some(:advised(_, _)) }

spec fn loss_in(app: App) -> Loss? {
  if app.notice is some(:advised(offered, _)) { offered.lost } else { none }
}

pub fn press(edit app: App, key: Key) {
  // No key adds a container or takes one away, or leaves a suggestion on show that doesn't stand.
  claim if (old app).is_consistent() {
    app.is_consistent() and plan.are_same_boxes(app.plan.cargo, (old app).plan.cargo)
  }

  // While planning, + and - correct the selected box's weight. Apart from undo, nothing else does.
  claim if key is :char('+' | '-') and (old app).stage is :planning and not (old app).shows_help {
    has_corrected(old app, app, if key is :char('+') { 1 } else { -1 })
  } else {
    key is :char('u') or app.plan.cargo == (old app).plan.cargo
  }

  // Undo can only go back to the last version.
  claim if key is :char('u') {
    app.plan == (old app).plan
      or ((old app).past.last() is some(version) and app.plan == version.plan)
  }

  // s suggests a slot for the selected box whenever one is safe, and changes nothing.
  claim if key is :char('s') and (old app).stage is :planning and not (old app).shows_help {
    app.suggestion_stands()
      and app.plan == (old app).plan
      and app.selected == (old app).selected
      and (app.suggested_slot() is not none)
        == (app.selected_box() is some(box)
          and advice.has_safe_slot(app.plan.stacks, app.plan.ballast, box))
  }

  // + and - keep a suggestion exactly if its slot is safe at the new weight. If it isn't, they
  // suggest another whenever one is safe.
  claim if key is :char('+' | '-')
      and (old app).suggestion_stands()
      and (old app).suggested_slot() is some(slot) {
    app.selected_box() is some(box)
      and suggests(app, slot) == advice.is_safe(app.plan.stacks, app.plan.ballast, box, slot.stack)
      and (app.suggested_slot() is not none)
        == advice.has_safe_slot(app.plan.stacks, app.plan.ballast, box)
  }

  // They also go on advising after no slot was safe, and suggest one as soon as it is.
  claim if key is :char('+' | '-')
      and (old app).stage is :planning
      and not (old app).shows_help
      and is_advising(old app)
      and app.selected_box() is some(box) {
    is_advising(app)
      and (app.suggested_slot() is not none)
        == advice.has_safe_slot(app.plan.stacks, app.plan.ballast, box)
  }

  // The advice keeps the last slot that was lost, and the weight then, until it's suggested again.
  claim if key is :char('+' | '-')
      and not (old app).shows_help
      and is_advising(app)
      and app.selected_box() is some(box) {
    loss_in(app) == match (old app).suggested_slot() {
      some(slot) if not suggests(app, slot) => Loss { slot, tonnes: box.tonnes }
      none if loss_in(old app) is some(loss) and suggests(app, loss.slot) => none
      else => loss_in(old app)
    }
  }

  // Unless + or - kept it, no safe slot adds fewer extra lifts than the one suggested.
  claim if not (old app).shows_help and app.suggested_slot() is some(slot) {
    (key is :char('+' | '-') and suggests(old app, slot))
      or (app.selected_box() is some(box)
        and advice.is_among_the_best(app.plan.stacks, app.plan.ballast, box, slot.stack))
  }

  // Enter then puts that box in that slot.
  claim if key is :enter
      and (old app).suggestion_stands()
      and (old app).suggested_slot() is some(slot) {
    has_loaded_safely(old app, app, slot)
  }

  // a loads something if it can, and never makes a stable plan unstable.
  claim if key is :char('a') and (old app).stage is :planning and not (old app).shows_help {
    (app.plan.quay.size < (old app).plan.quay.size) == any box in (old app).plan.quay {
      advice.has_safe_slot((old app).plan.stacks, (old app).plan.ballast, box)
    }
  }

  // It leaves no box on the quay that s would find a slot for.
  claim if key is :char('a') and (old app).stage is :planning and not (old app).shows_help {
    every box in app.plan.quay {
      not advice.has_safe_slot(app.plan.stacks, app.plan.ballast, box)
    }
  }

  claim if key is :char('a')
      and textbook.is_stable_on_every_leg((old app).plan.stacks, (old app).plan.ballast) {
    textbook.is_stable_on_every_leg(app.plan.stacks, app.plan.ballast)
  }

  // These keys pump the cursor's tank, and no other.
  claim if key is :char('+' | '-' | 'f' | 'e')
      and (old app).stage is :ballasting(cursor)
      and not (old app).shows_help {
    has_pumped(old app, app, cursor, key)
  }

  // In the panel, s proposes water whenever some will do, and changes nothing.
  claim if key is :char('s')
      and (old app).stage is :ballasting(cursor)
      and not (old app).shows_help {
    app.proposal_stands()
      and app.plan == (old app).plan
      and app.stage == (old app).stage
      and (app.notice is some(:proposed(_, _)))
        == ballast_advice.can_be_ballasted(app.plan.stacks, cursor.leg)
  }

  // Enter then gives that water to that leg, and to no other.
  claim if key is :enter
      and (old app).proposal_stands()
      and (old app).notice is some(:proposed(water, _))
      and (old app).stage is :ballasting(cursor) {
    every leg: Port {
      app.plan.ballast.on(leg)
        == if leg == cursor.leg { water } else { (old app).plan.ballast.on(leg) }
    }
  }

  claim if key is :char('a') and (old app).stage is :ballasting(_) and not (old app).shows_help {
    ballast_advice.has_taken_proposals(app.plan.stacks, (old app).plan.ballast, app.plan.ballast)
  }

  // Apart from undo, no key moves a box in the ballast panel, or changes the water outside it.
  claim key is :char('u')
    or if (old app).stage is :ballasting(_) {
      app.plan.stacks == (old app).plan.stacks and app.plan.quay == (old app).plan.quay
    } else {
      app.plan.ballast == (old app).plan.ballast
    }

  // No key can clear the warning that the plan isn't saved, or give it for one that is.
  claim app.saving == (old app).saving
  claim if (old app).unsaved_news_stands() { app.unsaved_news_stands() }

  // w only asks for a save. It takes W to overwrite, and only after a save has been refused.
  claim app.request == (old app).request or match app.request {
    some(:save) => key is :char('w')
    some(:overwrite) => key is :char('W') and app.is_unsaved() and not (old app).shows_help
    some(:quit) => key is :char('q')
    none => false
  }

  // Only Q quits without a look at the file.
  claim app.has_quit == (old app).has_quit or key is :char('Q')

  // The plan can't be changed while the voyage is on show.
  claim (old app).stage is :planning | :ballasting(_) or app.plan == (old app).plan

  if replace(edit app.shows_help, false) { return }

  shown = app.notice.take()
  match key {
    :left | :char('h') => steer(edit app, right: -1)
    :right | :char('l') => steer(edit app, right: 1)
    :up | :char('k') => steer(edit app, up: 1)
    :down | :char('j') => steer(edit app, up: -1)
    :char('[') | :page_up => app.move_cursor(bays: -1)
    :char(']') | :page_down => app.move_cursor(bays: 1)
    :char(digit) if digit is '1'..='5' => app.cursor.bay = Int(digit) - Int('1')
    :char('v') => app.step_voyage(1)
    :char('b') => app.step_voyage(-1)
    :escape => app.cancel()
    :char('?') => app.shows_help = true
    :char('w') => app.request = :save
    :char('W') if app.is_unsaved() => app.request = :overwrite
    :char('q') => app.quit()
    :char('Q') => app.has_quit = true
    else => match app.stage {
      :planning => press_while_planning(edit app, key, shown)
      :ballasting(cursor) => press_while_ballasting(edit app, key, cursor, shown)
      :arriving(_) | :after(_) =>
        app.refuse("The ship has sailed. Press Esc to go back and change the plan.")
    }
  }
}

// Moves the ballast panel's cursor if that's open, or else the one in the bay.
fn steer(edit app: App, right: Int = 0, up: Int = 0) {
  if app.stage is :ballasting(cursor) {
    app.stage = :ballasting(cursor.moved(right, -up))
  } else {
    app.move_cursor(rows: right, tiers: up)
  }
}

// Changes are saved at once, so only the keys that quit work while the plan can't be seen.
pub fn press_while_hidden(edit app: App, key: Key) {
  claim app.has_quit == (old app).has_quit or key is :char('Q')

  match key {
    :char('q') => app.quit()
    :char('Q') => app.has_quit = true
    else => {}
  }
}

// These keys only work before sailing, since the boxes are in other slots later on.
fn press_while_planning(edit app: App, key: Key, shown: Notice?) {
  match key {
    :char('n') => app.select_by(1)
    :char('p') => app.select_by(-1)
    :tab => app.select_next_port()
    :char('+') => app.correct_weight(1, shown)
    :char('-') => app.correct_weight(-1, shown)
    :enter => app.place()
    :char(' ') => app.lift()
    :char('x') => app.swap()
    :char('s') => app.suggest()
    :char('a') => app.load_the_rest()
    :char('t') => app.open_ballast_panel()
    :char('u') => app.undo()
    else => {}
  }
}

fn press_while_ballasting(edit app: App, key: Key, cursor: TankCursor, shown: Notice?) {
  match key {
    :char('+') => app.pump(cursor, tanks.step_tonnes)
    :char('-') => app.pump(cursor, -tanks.step_tonnes)
    :char('f') => app.pump(cursor, cursor.tank.max_tonnes)
    :char('e') => app.pump(cursor, -cursor.tank.max_tonnes)
    :char('s') => app.propose_water(cursor.leg)
    :enter => app.take_proposal(cursor.leg, shown)
    :char('a') => app.ballast_every_leg()
    :char('u') => app.undo()
    :char('t') => app.cancel()
    :char('n' | 'p' | ' ' | 'x') | :tab =>
      app.refuse("That key is for boxes. Press Esc to close the panel first.")
    else => {}
  }
}
