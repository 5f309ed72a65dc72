// The message below the panels. It says what came of the last key, or else what to do next, and
// then gives any warning.
import extra/tui { Run }
import ./app { App }
import ./scene { Scene }
import ./styles
import ./warning
import ./wording

pub const rows = 3

// The warning is never crowded out, since it may say that Shift-W will replace another program's
// file.
pub fn lines(app: App, shown: Scene, columns: Int) -> List<List<Run>> {
  first_lines = tui.wrap([news(app)], columns)
  chosen = warning.choose(app, shown) else return first_lines
  last_lines = tui.wrap([Run { text: chosen, style: styles.danger }], columns)
  first_lines.first_items(max(rows - last_lines.size, 0)) + last_lines
}

fn news(app: App) -> Run {
  match app.notice {
    some(:done(text)) | some(:proposed(_, text)) => Run { text }
    some(:advised(offered, text)) => Run {
      text,
      style: if offered.slot is none { styles.caution } else { styles.plain },
    }
    some(:refused(reason)) => Run { text: reason, style: styles.caution }
    some(:unsaved(why)) => Run { text: why.text, style: styles.caution }
    none => Run { text: hint(app) }
  }
}

fn hint(app: App) -> Text {
  match app.stage {
    :planning => planning_hint(app)
    :ballasting(cursor) => "The {cursor.tank.title} tank holds up to {cursor.tank.max_tonnes} t. The gauges show her sailing for {cursor.leg.title}."
    :arriving(call) => wording.arrival(app.plan.stacks, call)
    :after(call) => wording.after_call(app.plan.stacks, call)
      + wording.pumping(app.plan.ballast, call)
      + wording.left_behind(app.plan.quay.size)
  }
}

fn planning_hint(app: App) -> Text {
  if app.swap_from is some(slot) {
    return "Swapping the box in {slot.label()}. Move to another and press x, or Esc to cancel."
  }

  box = app.selected_box() else return "Every box is aboard. Press v to step through the voyage."
  "Next is {box.description()}. Pick a stack and press Enter, or s for advice."
}
