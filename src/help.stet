// The help page, which fills the smallest screen. One more line would cover the practice label.
import extra/term_ui as ui
import extra/tui { Run }
import ./styles

const keys = [
  ("Arrows, h j k l", "Move around the bay or the tanks. [ ] or 1 to 5 picks a bay"),
  ("n p, Tab", "Next or previous box on the list, next port's boxes"),
  ("Enter, + -", "Stack that box at the cursor, correct its weight by 1 t"),
  ("Space, x then x", "Lift a box back to the quay, swap two even between bays"),
  ("s, a", "Suggest a slot (Enter takes it), load the rest that way"),
  ("t", "Ballast panel: + - pump 10 t, f fill, e empty, Esc close"),
  ("  then s, a", "Propose the least water (Enter takes it), ballast every leg"),
  ("v b, Esc", "Step on or back through the voyage, return to the plan"),
  ("u, w, q", "Undo, save now (each change is saved anyway), quit"),
]

const terms = [
  ("B24, * ↑ !", "24 t for port B, gets shifted, leaves here, outside a limit"),
  ("Extra lift", "A box that's shifted to reach cargo under it or its hatch"),
  ("GM", "How firmly she rights herself. Weight up high lowers it"),
  ("Trim F, A", "How much deeper she floats forward or aft, in meters"),
  ("List P, S", "How far she leans to port or starboard"),
  (">15°, keels", "Leans too far for the model to measure, can't stay upright"),
  ("~ Slack tank", "Neither empty nor full. Its water shifts, which lowers GM"),
  ("Load line", "Her draft, or depth in the water, may be 5.50 m at most"),
  ("Gauges", "As she sails on the next leg. If arriving, as she arrives"),
  ("Table", "Trim at departure, then arrival. GM and list on arrival"),
]

fn entries(rows: [(Str, Str)]) {
  for (name, meaning) in rows {
    ui.styled_text([Run { text: name.pad_end(17), style: styles.heading }, Run { text: meaning }])
  }
}

pub fn show() {
  ui.dialog("help", "Help (any key closes it)", width: :fixed(80), () => {
    entries(keys)
    entries(terms)
    ui.label(
      "The ship is made up, and its model is simple. Never use it for real cargo.",
      style: styles.caution,
    )
  })
}
