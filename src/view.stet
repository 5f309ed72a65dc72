// Lays out the screen, and passes the keys on.
import extra/term_ui as ui
import extra/tui { Frame }
import ./app { App }
import ./ballast_panel
import ./controls
import ./cross_section
import ./figures
import ./help
import ./message
import ./panels
import ./plan
import ./saving
import ./scene
import ./ship
import ./side_view { Scale }
import ./styles { put_right }
import ./verdict

const min_columns = 80
const min_rows = 24
const practice_notice = " FOR PRACTICE ONLY: simplified model "

// Returns true if a key was pressed.
pub fn show(edit app: App) -> Bool {
  claim if (old app).is_consistent() {
    app.is_consistent() and plan.are_same_boxes(app.plan.cargo, (old app).plan.cargo)
  }

  // Only storage changes how saving stands, and so what Shift-W may replace.
  claim app.saving == (old app).saving
  claim if (old app).unsaved_news_stands() { app.unsaved_news_stands() }

  var has_key = false
  ui.with_size((columns, rows) => {
    fits = columns >= min_columns and rows >= min_rows
    ui.intercept_keys(event => {
      :key(key, :plain) = event else return false
      if fits { controls.press(edit app, key) } else { controls.press_while_hidden(edit app, key) }
      has_key = true
      true
    })

    ui.canvas((edit frame) => if fits {
      draw(edit frame, app)
    } else {
      draw_too_small(edit frame, app)
    })

    if fits and app.shows_help { help.show() }
  })

  has_key
}

fn draw_too_small(edit frame: Frame, app: App) {
  frame.put(0, 0, practice_notice, styles.practice_label)
  frame.put(0, 1, "This needs {min_columns} columns by {min_rows} rows.", styles.plain)
  frame.put(0, 2, "Enlarge the terminal, or press q to quit.", styles.plain)
  if app.is_unsaved() { frame.put(0, 3, saving.short_warning, styles.danger) }
}

fn draw(edit frame: Frame, app: App) {
  claim draw_verdict called
  claim before draw_verdict(_, judged) { judged.plan == app.plan }

  // The boxes grow with the terminal.
  height = min(1 + (frame.rows - min_rows) / 8, 3)
  scale = Scale { width: 1 + Int(frame.columns >= 116) + Int(frame.columns >= 176), height }
  cell = cross_section.widest_cell(frame.columns - scale.picture_width() - 1, height)
  right = frame.columns - scale.picture_width()

  draw_title(edit frame, app)
  frame.put_row(0, 1, panels.route(app.stage))
  draw_verdict(edit frame, app)
  shown = scene.of(app)
  frame.put_frame(0, 2, cross_section.draw(shown, cell))
  frame.put_frame(right, 2, side_view.draw(shown, scale))
  gauges = figures.gauges(shown.condition, scale.picture_width())
  frame.put_frame(right, 2 + scale.picture_height(), gauges)

  cursor_line = 2 + cell.picture_height()
  message_line = frame.rows - 1 - message.rows
  frame.put_row(0, cursor_line, panels.cursor_line(shown))
  panel_rows = message_line - cursor_line - 1
  list_size = (cell.picture_width(), panel_rows)
  list = match app.stage {
    :planning => panels.load_list(app, list_size)
    :ballasting(cursor) => ballast_panel.draw(app.plan, cursor, list_size)
    :arriving(call) | :after(call) => panels.shift_list(shown, call, list_size)
  }

  frame.put_frame(0, cursor_line + 1, list)
  legs =
    figures.legs(app.plan.stacks, app.plan.ballast, shown.leg, (scale.picture_width(), panel_rows))
  frame.put_frame(right, cursor_line + 1, legs)
  for offset, runs in message.lines(app, shown, frame.columns).first_items(message.rows) {
    frame.put_row(0, message_line + offset, runs)
  }

  draw_keys(edit frame, app)
}

fn draw_title(edit frame: Frame, app: App) {
  frame.put(0, 0, ship.name, styles.heading)
  status = app.saving.status()
  room = frame.columns - ship.name.size - practice_notice.size - status.size - 4
  frame.append("  {tui.truncate(app.file_name, room)} ", styles.plain)
  frame.append(status, if app.is_unsaved() { styles.alarm } else { styles.muted })
  put_right(edit frame, frame.columns, 0, practice_notice, styles.practice_label)
}

fn draw_verdict(edit frame: Frame, app: App) {
  claim put_right called
  claim before put_right(_, _, _, text, _) {
    text
      == if verdict.is_within_limits(app.plan.stacks, app.plan.ballast) {
        "Within limits"
      } else {
        " OUTSIDE LIMITS "
      }
  }

  (words, style) = if verdict.passes(app.plan.stacks, app.plan.ballast) {
    ("Within limits", styles.good)
  } else {
    (" OUTSIDE LIMITS ", styles.alarm)
  }

  put_right(edit frame, frame.columns, 1, words, style)
}

const planning_keys = [
  ("[ ]", "bay"),
  ("n p", "list"),
  ("Enter", "place"),
  ("Space", "lift"),
  ("x", "swap"),
  ("s", "suggest"),
  ("t", "tanks"),
  ("v", "sail"),
  ("?", "help"),
  ("q", "quit"),
]

const ballast_keys = [
  ("+ -", "pump"),
  ("f", "fill"),
  ("e", "empty"),
  ("s", "propose"),
  ("a", "all"),
  ("Esc", "close"),
  ("v", "sail"),
  ("?", "help"),
  ("q", "quit"),
]

const voyage_keys = [
  ("[ ]", "bay"),
  ("v", "onward"),
  ("b", "back"),
  ("Esc", "return to the plan"),
  ("?", "help"),
  ("q", "quit"),
]

fn draw_keys(edit frame: Frame, app: App) {
  keys = match app.stage {
    :planning => planning_keys[..]
    :ballasting(_) => ballast_keys[..]
    :arriving(_) | :after(_) => voyage_keys[..]
  }

  // The keys close up before any is left out.
  spread_width = keys.map(((key, action)) => "{key} {action}").join("  ").size
  gap = if spread_width <= frame.columns { "  " } else { " " }
  frame.put(0, frame.rows - 1, "", styles.plain)
  for (key, action) in keys {
    if frame.write_position().0 + key.size + 1 + action.size > frame.columns { break }
    frame.append(key, styles.heading)
    frame.append(" {action}{gap}", styles.muted)
  }
}
