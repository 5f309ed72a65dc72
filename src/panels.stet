// The panels of text below the pictures.
import extra/tui { Frame, Run }
import ./app { App, Stage }
import ./cargo { Container, Port }
import ./plan
import ./scene { Scene }
import ./ship
import ./styles
import ./voyage

// Describes the slot and the stack at the cursor.
pub fn cursor_line(scene: Scene) -> List<Run> {
  slot = scene.cursor.slot() else return [Run { text: "No slot here", style: styles.muted }]
  contents = plan.box_at(scene.aboard, slot)?.description() else "empty"
  tonnes = plan.tonnes(scene.aboard[slot.stack])
  is_overloaded = plan.is_overloaded(scene.aboard, slot.stack)
  [
    Run { text: "{slot.label()} ", style: styles.heading },
    Run { text: "{contents}, " },
    Run {
      text: "stack {tonnes} of {ship.max_tonnes(slot.stack)} t",
      style: if is_overloaded { styles.danger } else { styles.plain },
    },
    Run { text: shift_note(scene, slot), style: styles.caution },
  ]
}

fn shift_note(scene: Scene, slot: ship.Slot) -> Text {
  box = plan.box_at(scene.aboard, slot)
  calls = scene.shifts.filter(((_, shift)) => shift.box == box).map(((call, _)) => call.letter)
  if calls.is_empty() { "" } else { ", shifted at {calls.join(", ")}" }
}

// The ports in order, with a sign where the ship is. This is also the key to the colors.
pub fn route(stage: Stage) -> List<Run> {
  var runs: List<Run> = [place_name(cargo.home_port, stage is :planning | :ballasting(_))]
  for call in Port.all {
    is_approaching = stage == :arriving(call)
    runs.push(Run {
      text: if is_approaching { "─▶ " } else { "── " },
      style: if is_approaching { styles.heading } else { styles.muted },
    })

    runs.push(Run { text: " {call.letter} ", style: styles.bound_for(call) })
    runs.push(place_name(call.title, stage == :after(call)))
  }

  runs
}

fn place_name(title: Str, is_here: Bool) -> Run {
  if is_here { Run { text: "[{title}]", style: styles.heading } } else { Run { text: " {title} " } }
}

fn put_container(edit frame: Frame, line: Int, box: Container) {
  frame.put(2, line, " {box.destination.letter} ", styles.bound_for(box.destination))
  frame.append(" {box.label()} {"{box.tonnes}".pad_start(2)} t ", styles.plain)
}

// The boxes on the quay, scrolled so that the selected one is in view.
pub fn load_list(app: App, size: (Int, Int)) -> Frame {
  var frame = Frame.new(size)
  quay = app.plan.quay
  frame.put(0, 0, "Load list", styles.heading)
  frame.append(" {quay.size} of {app.plan.cargo.size} on the quay", styles.muted)
  if quay.is_empty() { frame.put(2, 1, "All aboard.", styles.plain) }

  room = frame.rows - 1
  first = max(min(app.selected - (room - 1) / 2, quay.size - room), 0)
  for offset, box in quay[first..].first_items(room) {
    put_container(edit frame, 1 + offset, box)
    if first + offset == app.selected {
      frame.append(" {box.destination.title.pad_end(8)}", styles.highlight)
      frame.put(0, 1 + offset, "▶", styles.heading)
    } else {
      frame.append(" {box.destination.title}", styles.muted)
    }
  }

  frame
}

table cause(reason: voyage.Obstruction) -> Str {
  :above_cargo    => "on top"
  :on_hatch_cover => "on cover"
}

// The boxes that are in the way at one port, with their slots as the ship arrives. If they don't
// all fit, the list starts at the cursor, so that moving that shows the rest.
pub fn shift_list(scene: Scene, call: Port, size: (Int, Int)) -> Frame {
  var frame = Frame.new(size)
  shifts = scene.shifts.map(((_, shift)) => shift)
  frame.put(0, 0, "In the way at {call.title}: {shifts.size}", styles.heading)
  if shifts.is_empty() { frame.put(2, 1, "Nothing has to be shifted.", styles.plain) }

  room = frame.rows - 1
  at_cursor = scene.cursor.stack()
  first = max(min(shifts.count(shift => shift.slot.stack < at_cursor), shifts.size - room), 0)
  if shifts.size > room { frame.append(" ({first + 1}–{first + room})", styles.muted) }
  for offset, shift in shifts[first..].first_items(room) {
    put_container(edit frame, 1 + offset, shift.box)
    frame.append("{shift.slot.label()} {cause(shift.reason)}", styles.muted)
  }

  frame
}
