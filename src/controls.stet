// What each key does.
import extra/tui { Key }
import ./app { App }

pub fn press(edit app: App, key: Key) {
  app.notice = none
  match key {
    :left | :char('h') => app.move_cursor(rows: -1)
    :right | :char('l') => app.move_cursor(rows: 1)
    :up | :char('k') => app.move_cursor(tiers: 1)
    :down | :char('j') => app.move_cursor(tiers: -1)
    :char('[') | :page_up => app.move_cursor(bays: -1)
    :char(']') | :page_down => app.move_cursor(bays: 1)
    :char(digit) if digit is '1'..='5' => app.cursor.bay = Int(digit) - Int('1')
    :char('n') => app.select_by(1)
    :char('p') => app.select_by(-1)
    :tab => app.select_next_port()
    :enter => app.place()
    :char(' ') => app.lift()
    :char('x') => app.swap()
    :char('u') => app.undo()
    :escape => app.cancel()
    :char('q') => app.has_quit = true
    else => {}
  }
}
