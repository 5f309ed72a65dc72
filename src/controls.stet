// What each key does. The terms in the claims on `press` are spelled out in promises.stet.
part promises

import extra/tui { Key }
import ./advice
import ./app { App, Notice, TankCursor }
import ./ballast_advice
import ./cargo { Container, Port }
import ./offer { Loss }
import ./plan
import ./ship { Slot }
import ./tanks { Tank }
import ./textbook

pub fn press(edit app: App, key: Key) {
  // The key that closes the help does nothing else.
  claim if (old app).shows_help { identical(app, App { ..old app, shows_help: false }) }

  spec is_help_closed = not (old app).shows_help
  spec is_planning = is_help_closed and (old app).stage is :planning
  spec corrects = is_planning and key is :char('+' | '-')

  // While planning
  claim if corrects {
    has_corrected(old app, app, if key is :char('+') { 1 } else { -1 })
  }

  claim if corrects { has_gone_on_advising(old app, app) }
  claim if corrects { has_kept_slot_if_safe(old app, app) }
  claim if corrects { has_remembered_loss(old app, app) }
  claim if is_planning and key is :char('s') { has_advised(old app, app) }
  claim if is_planning and key is :enter { has_taken_suggestion(old app, app) }
  claim if is_planning and key is :char('a') { has_loaded_the_rest(old app, app) }

  // Whichever key leaves advice on show, it's only ever given while planning.
  claim if is_help_closed and is_advising(app) {
    is_planning and is_best_or_kept(old app, app, key)
  }

  // In the ballast panel
  claim if is_help_closed and (old app).stage is :ballasting(cursor) {
    match key {
      :char('+' | '-' | 'f' | 'e') => has_pumped(old app, app, cursor, key)
      :char('s') => has_proposed(old app, app, cursor.leg)
      :enter => has_taken_proposal(old app, app, cursor.leg)
      :char('a') => has_ballasted_every_leg(old app, app)
      else => true
    }
  }

  // On the voyage
  claim if (old app).stage is :arriving(_) | :after(_) { app.plan == (old app).plan }

  // At any stage
  claim if key is :char('a') { has_stayed_stable(old app, app) }
  claim if key is :char('u') { has_gone_back_at_most_once(old app, app) }
  claim if key is not :char('u') { has_kept_to_its_stage(old app, app, key) }

  // No key adds a container or takes one away, or leaves a suggestion on show that doesn't stand.
  claim if (old app).is_consistent() {
    app.is_consistent() and plan.are_same_boxes(app.plan.cargo, (old app).plan.cargo)
  }

  // No key can clear the warning that the plan isn't saved, or give it for one that is.
  claim app.saving == (old app).saving
  claim if (old app).unsaved_news_stands() { app.unsaved_news_stands() }

  // w only asks for a save. It takes W to overwrite, and only after a save has been refused.
  claim app.request == (old app).request or match app.request {
    some(:save) => key is :char('w')
    some(:overwrite) => key is :char('W') and app.is_unsaved()
    some(:quit) => key is :char('q')
    none => false
  }

  // Only Q quits without a look at the file.
  claim app.has_quit == (old app).has_quit or key is :char('Q')

  if replace(edit app.shows_help, false) { return }

  shown = app.notice.take()
  match key {
    :left | :char('h') => steer(edit app, right: -1)
    :right | :char('l') => steer(edit app, right: 1)
    :up | :char('k') => steer(edit app, up: 1)
    :down | :char('j') => steer(edit app, up: -1)
    :char('[') | :page_up => app.move_cursor(bays: -1)
    :char(']') | :page_down => app.move_cursor(bays: 1)
    :char(digit) if digit is '1'..='5' => app.cursor.bay = Int(digit) - Int('1')
    :char('v') => app.step_voyage(1)
    :char('b') => app.step_voyage(-1)
    :escape => app.cancel()
    :char('?') => app.shows_help = true
    :char('w') => app.request = :save
    :char('W') if app.is_unsaved() => app.request = :overwrite
    :char('q') => app.quit()
    :char('Q') => app.has_quit = true
    else => match app.stage {
      :planning => press_while_planning(edit app, key, shown)
      :ballasting(cursor) => press_while_ballasting(edit app, key, cursor, shown)
      :arriving(_) | :after(_) =>
        app.refuse("The ship has sailed. Press Esc to go back and change the plan.")
    }
  }
}

// Moves the ballast panel's cursor if that's open, or else the one in the bay.
fn steer(edit app: App, right: Int = 0, up: Int = 0) {
  if app.stage is :ballasting(cursor) {
    app.stage = :ballasting(cursor.moved(right, -up))
  } else {
    app.move_cursor(rows: right, tiers: up)
  }
}

// Changes are saved at once, so only the keys that quit work while the plan can't be seen.
pub fn press_while_hidden(edit app: App, key: Key) {
  claim app.has_quit == (old app).has_quit or key is :char('Q')

  match key {
    :char('q') => app.quit()
    :char('Q') => app.has_quit = true
    else => {}
  }
}

// These keys only work before sailing, since the boxes are in other slots later on.
fn press_while_planning(edit app: App, key: Key, shown: Notice?) {
  match key {
    :char('n') => app.select_by(1)
    :char('p') => app.select_by(-1)
    :tab => app.select_next_port()
    :char('+') => app.correct_weight(1, shown)
    :char('-') => app.correct_weight(-1, shown)
    :enter => app.place()
    :char(' ') => app.lift()
    :char('x') => app.swap()
    :char('s') => app.suggest()
    :char('a') => app.load_the_rest()
    :char('t') => app.open_ballast_panel()
    :char('u') => app.undo()
    else => {}
  }
}

fn press_while_ballasting(edit app: App, key: Key, cursor: TankCursor, shown: Notice?) {
  match key {
    :char('+') => app.pump(cursor, tanks.step_tonnes)
    :char('-') => app.pump(cursor, -tanks.step_tonnes)
    :char('f') => app.pump(cursor, cursor.tank.max_tonnes)
    :char('e') => app.pump(cursor, -cursor.tank.max_tonnes)
    :char('s') => app.propose_water(cursor.leg)
    :enter => app.take_proposal(cursor.leg, shown)
    :char('a') => app.ballast_every_leg()
    :char('u') => app.undo()
    :char('t') => app.cancel()
    :char('n' | 'p' | ' ' | 'x') | :tab =>
      app.refuse("That key is for boxes. Press Esc to close the panel first.")
    else => {}
  }
}
