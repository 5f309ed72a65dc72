// What each key does.
import extra/tui { Key }
import ./app { App }

pub fn press(edit app: App, key: Key) {
  if replace(edit app.shows_help, false) { return }

  app.notice = none
  match key {
    :left | :char('h') => app.move_cursor(rows: -1)
    :right | :char('l') => app.move_cursor(rows: 1)
    :up | :char('k') => app.move_cursor(tiers: 1)
    :down | :char('j') => app.move_cursor(tiers: -1)
    :char('[') | :page_up => app.move_cursor(bays: -1)
    :char(']') | :page_down => app.move_cursor(bays: 1)
    :char(digit) if digit is '1'..='5' => app.cursor.bay = Int(digit) - Int('1')
    :char('v') => app.step_voyage(1)
    :char('b') => app.step_voyage(-1)
    :escape => app.cancel()
    :char('?') => app.shows_help = true
    :char('w') => app.wants_save = true
    :char('q') => app.quit()
    :char('Q') => app.has_quit = true
    else => if app.stage is :planning {
      press_while_planning(edit app, key)
    } else {
      app.refuse("The ship has sailed. Press Esc to go back and change the plan.")
    }
  }
}

// These keys only work before sailing, since the boxes are in other slots later on.
fn press_while_planning(edit app: App, key: Key) {
  match key {
    :char('n') => app.select_by(1)
    :char('p') => app.select_by(-1)
    :tab => app.select_next_port()
    :enter => app.place()
    :char(' ') => app.lift()
    :char('x') => app.swap()
    :char('s') => app.suggest()
    :char('a') => app.load_the_rest()
    :char('u') => app.undo()
    else => {}
  }
}
