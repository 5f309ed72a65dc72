// The screen's colors. Each also has a letter or a sign, for terminals that show none.
import extra/tui { Color, Frame, Style }
import ./cargo { Port }
import ./scene { Mark }

pub const plain = Style {}
pub const heading = Style { bold: true }
pub const muted = Style { dim: true }
pub const good = Style { color: :numbered(34) }
pub const danger = Style { color: :numbered(196), bold: true }
pub const alarm = filled(danger.color)
pub const caution = Style { color: :numbered(208), bold: true }
pub const steel = Style { color: :numbered(243) }
pub const on_steel = filled(steel.color)
pub const water = Style { color: :numbered(32) }
pub const highlight = Style { reverse: true, bold: true }
pub const practice_label = filled(:numbered(220))

// This is reversed so that it's still a solid block without color.
fn filled(color: Color) -> Style { Style { color, background: :numbered(16), reverse: true } }

table color_of(port: Port) -> Color {
  :alder   => :numbered(215)
  :brora   => :numbered(75)
  :corran  => :numbered(114)
  :dunmere => :numbered(183)
}

pub fn bound_for(port: Port) -> Style { filled(color_of(port)) }

// A box that's just leaving keeps its color, so that the other marks stand out.
pub fn marked(mark: Mark, port: Port) -> Style {
  match mark {
    :shifted => alarm
    :swapping => highlight
    :leaving => bound_for(port)
  }
}

// Writes the same text on each of several lines.
pub fn put_down(edit frame: Frame, column: Int, line: Int, lines: Int, text: Str, style: Style) {
  for offset in 0..lines { frame.put(column, line + offset, text, style) }
}

pub fn put_right(edit frame: Frame, end: Int, line: Int, text: Str, style: Style) {
  frame.put(end - text.char_count(), line, text, style)
}

pub fn centered(text: Str, width: Int) -> Text {
  text.pad_start((width + text.char_count()) / 2).pad_end(width)
}
