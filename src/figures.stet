// Shows GM, trim and list: as gauges for one moment, and as a table for the whole voyage.
import extra/tui { Frame, Style }
import ./cargo { Port }
import ./plan { Stowage }
import ./stability {
  Condition, Ends, Fault, max_head_trim_cm, max_list_tenths, max_stern_trim_cm, min_gm_cm,
}
import ./styles { put_right }
import ./tanks { Ballast }
import ./voyage
import ./wording { degrees, meters, short_list, short_trim }

pub const gauge_rows = 3

data Gauge {
  title: Str,
  reading: Text,
  limit: Text,
  value: Int?,
  fault: Fault?,
  allowed: (Int, Int),
  ends: (Int, Int),  // the values at the ends of the bar
}

fn gauges_of(condition: Condition) -> [Gauge; gauge_rows] {
  // Each figure is flagged exactly if it's outside its own limit.
  claim (result[0].fault is none) == (condition.gm_cm >= 50)
  claim (result[1].fault is none) == (-30 <= condition.trim_cm <= 120)
  claim (result[2].fault is none) == (condition.list_tenths is some(list) and -30 <= list <= 30)

  [
    Gauge {
      title: "GM",
      reading: "{meters(condition.gm_cm)} m",
      limit: "min {meters(min_gm_cm)}",
      value: condition.gm_cm,
      fault: condition.gm_fault(),
      allowed: (min_gm_cm, Int.max_value()),
      ends: (-25, 325),
    },
    Gauge {
      title: "Trim",
      reading: wording.trim(condition),
      limit: "{meters(max_head_trim_cm)}F–{meters(max_stern_trim_cm)}A",
      value: condition.trim_cm,
      fault: condition.trim_fault(),
      allowed: (-max_head_trim_cm, max_stern_trim_cm),
      ends: (-max_head_trim_cm - 40, max_stern_trim_cm + 40),
    },
    Gauge {
      title: "List",
      reading: wording.list(condition),
      limit: "max {degrees(max_list_tenths)}",
      value: condition.list_tenths,
      fault: condition.list_fault(),
      allowed: (-max_list_tenths, max_list_tenths),
      ends: (-max_list_tenths - 15, max_list_tenths + 15),
    },
  ]
}

pub fn flag(fault: Fault?) -> Str {
  if fault is none { " " } else { "!" }
}

pub fn style_of(fault: Fault?) -> Style {
  if fault is none { styles.plain } else { styles.danger }
}

pub fn gauges(condition: Condition, columns: Int) -> Frame {
  var frame = Frame.new((columns, gauge_rows))
  for line, gauge in gauges_of(condition) {
    frame.put(0, line, gauge.title, styles.heading)
    frame.put(5, line, "{gauge.reading}{flag(gauge.fault)}", style_of(gauge.fault))
    draw_bar(edit frame, gauge, 18, line, columns - 30)
    frame.put(columns - 11, line, gauge.limit, styles.muted)
  }

  frame
}

// The needle stops at the ends of the bar.
fn draw_bar(edit frame: Frame, gauge: Gauge, column: Int, line: Int, width: Int) {
  (low, high) = gauge.ends
  for step in 0..width {
    value = F64(low) + F64((high - low) * step) / F64(width - 1)
    is_allowed = F64(gauge.allowed.0) <= value <= F64(gauge.allowed.1)
    (sign, style) = if is_allowed { ("━", styles.good) } else { ("┄", styles.danger) }
    frame.put(column + step, line, sign, style)
  }

  value = gauge.value else return
  needle = ((value.clamp(low, high) - low) * (width - 1) + (high - low) / 2) / (high - low)
  frame.put(column + needle, line, "●", Style { ..style_of(gauge.fault), bold: true })
}

// The table's headings, and the columns where GM, the two trims, the list and the lifts end.
data Layout { headings: Text, ends: [Int; 5] }

const narrow = Layout {
  headings: "Leg to      GM Dep.trim Arr.trim List Lifts",
  ends: [16, 24, 31, 39, 43],
}

const wide = Layout {
  headings: "Leg to         GM   Departure trim   Arrival trim     List   Extra lifts",
  ends: [18, 35, 50, 59, 72],
}

data Cell { reading: Text, fault: Fault? }

// GM and list are those on arrival, since neither can be outside its limit only as she sails.
fn cells_of(ends: Ends) -> [Cell; 4] {
  // Each trim is its own end's, and each figure is flagged exactly if it's outside its limit.
  claim result[1].reading == short_trim(ends.sailing)
  claim result[2].reading == short_trim(ends.arriving)
  claim (result[0].fault is none) == (ends.arriving.gm_cm >= 50)
  claim (result[1].fault is none) == (-30 <= ends.sailing.trim_cm <= 120)
  claim (result[2].fault is none) == (-30 <= ends.arriving.trim_cm <= 120)
  claim (result[3].fault is none) == (ends.arriving.list_tenths is some(list) and -30 <= list <= 30)

  Ends { sailing, arriving } = ends
  [
    Cell { reading: meters(arriving.gm_cm), fault: arriving.gm_fault() },
    Cell { reading: short_trim(sailing), fault: sailing.trim_fault() },
    Cell { reading: short_trim(arriving), fault: arriving.trim_fault() },
    Cell { reading: short_list(arriving), fault: arriving.list_fault() },
  ]
}

// A row for each leg, with the extra lifts at its end. The gauges are showing `current`.
pub fn legs(departure: Stowage, ballast: Ballast, current: Port?, size: (Int, Int)) -> Frame {
  var frame = Frame.new(size)
  layout = if frame.columns >= wide.headings.size { wide } else { narrow }
  frame.put(0, 0, layout.headings, styles.heading)
  for leg in Port.all {
    line = 1 + Int(leg)
    frame.put(0, line, leg.letter, styles.bound_for(leg))
    frame.put(2, line, leg.title, if leg == current { styles.highlight } else { styles.plain })
    for index, cell in cells_of(stability.on_leg(departure, ballast, leg)) {
      text = "{cell.reading}{flag(cell.fault)}"
      put_right(edit frame, layout.ends[index], line, text, style_of(cell.fault))
    }

    lifts = voyage.extra_lifts(departure, leg)
    put_right(
      edit frame,
      layout.ends[4],
      line,
      "{lifts}",
      if lifts > 0 { styles.caution } else { styles.plain },
    )
  }

  frame
}
