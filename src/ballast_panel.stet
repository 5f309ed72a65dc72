// Draws the ballast panel: a line for each leg, with its four tanks and her draft as she sails.
import extra/tui { Frame }
import ./app { TankCursor }
import ./cargo { Port }
import ./figures
import ./plan { Plan }
import ./stability
import ./styles
import ./tanks { Tank, Water }
import ./wording

// This has room for three digits, a `~`, and one of the cursor's brackets.
const cell_width = 5
const draft_column = 30

fn column_of(tank: Tank) -> Int { 9 + Int(tank) * cell_width }
fn line_of(leg: Port) -> Int { 1 + Int(leg) }

pub fn draw(stowed: Plan, cursor: TankCursor, size: (Int, Int)) -> Frame {
  var frame = Frame.new(size)
  frame.put(0, 0, "Ballast", styles.heading)
  for tank in Tank.all { frame.put(column_of(tank), 0, tank.title, styles.heading) }
  frame.put(draft_column, 0, "Draft", styles.heading)

  for leg in Port.all {
    frame.put(
      0,
      line_of(leg),
      leg.title,
      if leg == cursor.leg { styles.highlight } else { styles.plain },
    )
    for tank in Tank.all {
      draw_tank(edit frame, line_of(leg), stowed.ballast.on(leg), tank)
    }

    sailing = stability.on_leg(stowed.stacks, stowed.ballast, leg).sailing
    fault = sailing.draft_fault()
    draft = "{wording.meters(sailing.draft_cm)}{figures.flag(fault)}"
    frame.put(draft_column, line_of(leg), draft, figures.style_of(fault))
  }

  left = column_of(cursor.tank) - 1
  frame.put(left, line_of(cursor.leg), "[", styles.highlight)
  frame.put(left + cell_width, line_of(cursor.leg), "]", styles.highlight)
  frame
}

fn draw_tank(edit frame: Frame, line: Int, water: Water, tank: Tank) {
  tonnes = water.tonnes(tank)
  style = if tonnes == 0 { styles.muted } else { styles.plain }
  frame.put(column_of(tank), line, "{tonnes}".pad_start(3), style)
  if water.is_slack(tank) { frame.append("~", styles.caution) }
}
