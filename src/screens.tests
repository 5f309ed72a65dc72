// Types keys and reads the screen, for the other tests. A Session runs the view with no terminal.
import extra/term_ui as ui
import extra/tui { Frame }
import ./app { App }
import ./cargo
import ./plan { Plan }
import ./view

pub fn frame_after(edit state: App, keys: Str, size: (Int, Int) = (80, 24)) -> Frame {
  var session = ui.Session.new(size)
  session.send_keys(keys)
  session.render((edit provider) => with ui.View = edit provider { _ = view.show(edit state) })
}

// Returns the text on the screen after these keys are typed.
pub fn screen_after(start: Plan, keys: Str, size: (Int, Int) = (80, 24)) -> Text {
  var state = App { plan: start }
  frame_after(edit state, keys, size).text()
}

// Returns the three lines of the message, on a screen of 24 rows.
pub fn message_in(screen: Str) -> List<Text> { screen.lines()[20..23].map(line => "{line}") }

pub fn message_after(edit state: App, keys: Str) -> List<Text> {
  message_in(frame_after(edit state, keys).text())
}

// Returns the words in the table's row for a leg.
pub fn leg_row(screen: Str, start: Str) -> Text {
  row = screen.lines().last_where(line => line.contains(start)) else panic("no row has {start}")
  (row.cut_text(start).1 else "").words().list().join(" ")
}

// Returns each leg's two trims in the table.
pub fn trims_in_table(screen: Str) -> List<Text> {
  cargo.Port.all.map(
    leg => leg_row(screen, "{leg.letter} {leg.title}").words().list()[1..3].join(" ")
  )
}
