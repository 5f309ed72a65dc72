// Lays out the screen, and passes the keys on.
import extra/term_ui as ui
import extra/tui { Frame }
import ./app { App }
import ./controls
import ./cross_section { Cell }
import ./scene
import ./ship
import ./styles { put_right }

const min_columns = 80
const min_rows = 24
const practice_notice = " FOR PRACTICE ONLY: not a real ship "

pub fn show(edit app: App) {
  ui.intercept_keys(event => {
    :key(key, :plain) = event else return false
    controls.press(edit app, key)
    true
  })

  if app.has_quit { ui.quit() }
  ui.canvas((edit frame) => draw(edit frame, app))
}

fn draw(edit frame: Frame, app: App) {
  if frame.columns < min_columns or frame.rows < min_rows {
    frame.put(0, 0, practice_notice, styles.practice_label)
    frame.put(0, 1, "This needs {min_columns} columns by {min_rows} rows.", styles.plain)
    frame.put(0, 2, "Enlarge the terminal, or press q to quit.", styles.plain)
    return
  }

  // The boxes grow with the terminal.
  cell = Cell {
    width: min((frame.columns - 50) / ship.row_count, 13),
    height: min(1 + (frame.rows - min_rows) / 8, 3),
  }

  draw_title(edit frame)
  frame.put_frame(0, 2, cross_section.draw(scene.of(app), cell))
  frame.put(0, frame.rows - 1, "[ ] bay  q quit", styles.muted)
}

fn draw_title(edit frame: Frame) {
  frame.put(0, 0, "{ship.name} stowage", styles.heading)
  put_right(edit frame, frame.columns, 0, practice_notice, styles.practice_label)
}
