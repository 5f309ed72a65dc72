// Draws the whole ship from her port side. The rows of each bay are fanned out side by side, so
// that no box hides another.
import extra/tui { Frame, Style }
import ./cargo { Container }
import ./plan
import ./scene { Scene }
import ./ship { Bay, Tier }
import ./styles { put_down }

// The room for one box.
pub data Scale { width: Int, height: Int }

const bow_width = 4
const stern_width = 4

fn Scale.bay_width(self) -> Int { ship.row_count * @width }
fn Scale.column(self, bay: Int) -> Int { bow_width + bay * (@bay_width() + 1) }
fn Scale.deck_line(self) -> Int { 1 + (ship.tier_count - ship.hold_tiers) * @height }

fn Scale.line(self, tier: Tier) -> Int {
  1 + (ship.tier_count - 1 - tier) * @height + Int(tier < ship.hold_tiers)
}

pub fn Scale.picture_width(self) -> Int { @column(ship.bay_count) + stern_width }
pub fn Scale.picture_height(self) -> Int { ship.tier_count * @height + 3 }

pub fn draw(scene: Scene, scale: Scale) -> Frame {
  var frame = Frame.new((scale.picture_width(), scale.picture_height()))
  frame.put(0, 0, "Side view", styles.heading)
  frame.append(" bow at left, rows fanned out", styles.muted)
  draw_hull(edit frame, scale)
  draw_bridge(edit frame, scale)
  for bay in 0..ship.bay_count { draw_bay_label(edit frame, scene, scale, bay) }

  for slot in ship.all_slots() {
    column = scale.column(ship.bay_of(slot.stack)) + ship.row_of(slot.stack) * scale.width
    line = scale.line(slot.tier())
    (sign, style) = if plan.box_at(scene.aboard, slot) is some(box) {
      sign_of(scene, box)
    } else if slot == scene.suggested {
      ("▒", styles.good)
    } else {
      ("·", styles.muted)
    }

    // The underline parts a tall box from one of the same color below it.
    for offset in 0..scale.height {
      text = (if offset == 0 { sign } else { "" }).pad_end(scale.width)
      is_edge = style.reverse and offset > 0 and offset == scale.height - 1
      frame.put(column, line + offset, text, Style { ..style, underline: is_edge })
    }
  }

  frame
}

fn sign_of(scene: Scene, box: Container) -> (Str, Style) {
  mark = scene.mark(box) else return (box.destination.letter, styles.bound_for(box.destination))
  (mark.symbol, styles.marked(mark, box.destination))
}

// Returns how far the hull has drawn in at the bow and at the stern, by this line.
fn rakes(scale: Scale, line: Int) -> (Int, Int) {
  depth = line - scale.deck_line()
  below_water = line - scale.line(0)
  (
    depth * bow_width / (scale.picture_height() - scale.deck_line()),
    max(below_water + scale.height, 0) / scale.height,
  )
}

// The hull is drawn solid, and the holds are then drawn over it.
fn draw_hull(edit frame: Frame, scale: Scale) {
  (deck, keel) = (scale.deck_line(), frame.rows - 1)
  for line in deck..=keel {
    if line >= scale.line(0) { frame.put(0, line, "≈".repeat(frame.columns), styles.water) }

    // A corner is cut off where the next line is narrower.
    (bow, stern) = rakes(scale, line)
    (next_bow, next_stern) = rakes(scale, line + 1)
    frame.put(bow, line, if next_bow > bow { "▜" } else { "█" }, styles.steel)
    frame.append("█".repeat(frame.columns - bow - stern - 2), styles.steel)
    frame.append(if next_stern > stern { "▛" } else { "█" }, styles.steel)
  }

  frame.put(0, deck - 1, "▄▄▖", styles.steel)
}

fn draw_bridge(edit frame: Frame, scale: Scale) {
  column = scale.column(ship.bay_count)
  put_down(edit frame, column, 2, scale.deck_line() - 2, "███", styles.plain)
  frame.put(column, 1, "▪▪", Style { reverse: true })
  frame.append("▟", styles.plain)
  frame.put(column + 1, 0, "╻", styles.plain)
}

// The label is on the keel. It flags a bay that has an overloaded stack.
fn draw_bay_label(edit frame: Frame, scene: Scene, scale: Scale, bay: Bay) {
  is_overloaded = plan.overloaded_stacks(scene.aboard).any(stack => ship.bay_of(stack) == bay)
  number = "{ship.bay_label(bay)}{if is_overloaded { "!" } else { "" }}"
  (label, style) = if bay == scene.cursor.bay {
    ("[{number}]", styles.highlight)
  } else {
    (" {number} ", styles.on_steel)
  }

  column = scale.column(bay) + (scale.bay_width() - label.size) / 2
  frame.put(column, frame.rows - 1, label, if is_overloaded { styles.alarm } else { style })
}
