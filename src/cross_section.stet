// Draws one bay as it's seen from astern, with the weight of each stack.
import extra/tui { Frame, Style }
import ./cargo { Container }
import ./plan
import ./scene { Scene }
import ./ship { Level, Row, Tier }
import ./styles { centered, put_down }

// The room for one slot. Its width includes the gap on its right.
pub data Cell { width: Int, height: Int }

const first_column = 5

pub fn widest_cell(columns: Int, height: Int) -> Cell {
  Cell { width: (columns - first_column - 1) / ship.row_count, height }
}

pub fn Cell.picture_width(self) -> Int { first_column + ship.row_count * @width + 1 }
pub fn Cell.picture_height(self) -> Int { ship.tier_count * @height + 6 }

fn Cell.column(self, row: Row) -> Int { first_column + row * @width }
fn Cell.cover_line(self) -> Int { 3 + (ship.tier_count - ship.hold_tiers) * @height }

fn Cell.line(self, tier: Tier) -> Int {
  3 + (ship.tier_count - 1 - tier) * @height + Int(tier < ship.hold_tiers)
}

pub fn draw(scene: Scene, cell: Cell) -> Frame {
  var frame = Frame.new((cell.picture_width(), cell.picture_height()))
  frame.put(0, 0, "Bay {ship.bay_label(scene.cursor.bay)}", styles.heading)
  frame.append(" from astern, port at left", styles.muted)
  draw_hull(edit frame, scene, cell)
  draw_covers(edit frame, scene, cell)
  draw_weights(edit frame, scene, cell, :deck, 2)
  draw_weights(edit frame, scene, cell, :hold, frame.rows - 1)
  for row in 0..ship.row_count {
    frame.put(cell.column(row), 1, centered(ship.row_label(row), cell.width - 1), styles.muted)
  }

  for tier in 0..ship.tier_count {
    frame.put(0, cell.line(tier), ship.tier_label(tier), styles.muted)
    for row in 0..ship.row_count { draw_slot(edit frame, scene, cell, row, tier) }
  }

  left = cell.column(scene.cursor.row) - 1
  top = cell.line(scene.cursor.tier)
  put_down(edit frame, left, top, cell.height, "[", styles.highlight)
  put_down(edit frame, left + cell.width, top, cell.height, "]", styles.highlight)
  frame
}

fn draw_hull(edit frame: Frame, scene: Scene, cell: Cell) {
  inside = ship.row_count * cell.width + 1
  frame.put(first_column - 2, cell.cover_line(), "▄{" ".repeat(inside)}▄", styles.steel)
  for tier in 0..ship.hold_tiers {
    missing = (ship.row_count - slots_in_tier(scene.cursor.bay, tier)) / 2 * cell.width
    wall = "█".repeat(missing + 1)
    across = "{wall}{" ".repeat(inside - 2 * missing)}{wall}"
    put_down(edit frame, first_column - 2, cell.line(tier), cell.height, across, styles.steel)
  }

  frame.put(0, frame.rows - 2, "≈≈≈", styles.water)
  frame.append("▝{"▀".repeat(inside)}▘", styles.steel)
}

fn slots_in_tier(bay: ship.Bay, tier: Tier) -> Int {
  var count = 0
  for row in 0..ship.row_count { count += Int(ship.slot_at(bay, row, tier) is not none) }
  count
}

fn draw_covers(edit frame: Frame, scene: Scene, cell: Cell) {
  for row in [0, 3] {
    width = 3 * cell.width - 1
    (column, line) = (cell.column(row), cell.cover_line())
    if scene.is_opening(ship.Cover { bay: scene.cursor.bay, side: ship.side_of(row) }) {
      frame.put(column, line, "╍".repeat(width), styles.caution)
      frame.put(column + (width - 7) / 2, line, " opens ", styles.caution)
    } else {
      frame.put(column, line, "━".repeat(width), styles.plain)
    }
  }
}

fn draw_weights(edit frame: Frame, scene: Scene, cell: Cell, level: Level, line: Int) {
  frame.put(0, line, "≤{level.max_tonnes}t", styles.muted)
  for row in 0..ship.row_count {
    stack = ship.stack_at(scene.cursor.bay, row, level)
    tonnes = plan.tonnes(scene.aboard[stack])
    (unit, style) = if plan.is_overloaded(scene.aboard, stack) {
      ("t!", styles.danger)
    } else {
      ("t", if tonnes == 0 { styles.muted } else { styles.plain })
    }

    frame.put(cell.column(row), line, centered("{tonnes}{unit}", cell.width - 1), style)
  }
}

fn draw_slot(edit frame: Frame, scene: Scene, cell: Cell, row: Row, tier: Tier) {
  slot = ship.slot_at(scene.cursor.bay, row, tier) else return
  (column, line) = (cell.column(row), cell.line(tier))
  if plan.box_at(scene.aboard, slot) is some(box) {
    draw_box(edit frame, cell, column, line, box, styles.bound_for(box.destination))
    if scene.mark(box) is some(mark) {
      frame.put(column + cell.width - 2, line, mark.symbol, styles.marked(mark, box.destination))
    }
  } else if slot == scene.suggested {
    put_down(edit frame, column, line, cell.height, "▒".repeat(cell.width - 1), styles.good)
  } else {
    frame.put(column, line + cell.height / 2, centered("·", cell.width - 1), styles.muted)
  }
}

fn draw_box(edit frame: Frame, cell: Cell, column: Int, line: Int, box: Container, style: Style) {
  weight = if cell.width >= 8 { " {box.tonnes}t" } else { "{box.tonnes}".pad_start(2) }
  texts = ["{box.destination.letter}{weight}", box.label(), ""]
  for offset in 0..cell.height {
    // The underline parts a box from one of the same color below it.
    edged = Style { ..style, underline: offset == cell.height - 1 }
    frame.put(column, line + offset, centered(texts[offset], cell.width - 1), edged)
  }
}
