// The panels of text below the pictures.
import extra/tui { Frame, Run }
import ./app { App }
import ./cargo { Container }
import ./plan
import ./scene { Scene }
import ./ship
import ./styles

// Describes the slot and the stack at the cursor.
pub fn cursor_line(scene: Scene) -> List<Run> {
  slot = scene.cursor.slot() else return [Run { text: "No slot here", style: styles.muted }]
  contents = plan.box_at(scene.aboard, slot)?.description() else "empty"
  tonnes = plan.tonnes(scene.aboard[slot.stack])
  is_overloaded = plan.is_overloaded(scene.aboard, slot.stack)
  [
    Run { text: "{slot.label()} ", style: styles.heading },
    Run { text: "{contents}, " },
    Run {
      text: "stack {tonnes} of {ship.max_tonnes(slot.stack)} t",
      style: if is_overloaded { styles.danger } else { styles.plain },
    },
  ]
}

fn put_container(edit frame: Frame, line: Int, box: Container) {
  frame.put(2, line, " {box.destination.letter} ", styles.bound_for(box.destination))
  frame.append(" {box.label()} {"{box.tonnes}".pad_start(2)} t ", styles.plain)
}

// The boxes on the quay, scrolled so that the selected one is in view.
pub fn load_list(app: App, size: (Int, Int)) -> Frame {
  var frame = Frame.new(size)
  quay = app.plan.quay
  frame.put(0, 0, "Load list", styles.heading)
  frame.append(" {quay.size} of {app.plan.cargo.size} on the quay", styles.muted)
  if quay.is_empty() { frame.put(2, 1, "All aboard.", styles.plain) }

  room = frame.rows - 1
  first = max(min(app.selected - (room - 1) / 2, quay.size - room), 0)
  for offset, box in quay[first..].first_items(room) {
    put_container(edit frame, 1 + offset, box)
    if first + offset == app.selected {
      frame.append(" {box.destination.title.pad_end(8)}", styles.highlight)
      frame.put(0, 1 + offset, "▶", styles.heading)
    } else {
      frame.append(" {box.destination.title}", styles.muted)
    }
  }

  frame
}
