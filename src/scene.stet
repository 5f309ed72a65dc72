// What the pictures of the ship show.
import ./app { App, Cursor }
import ./cargo { Port }
import ./plan { Stowage }
import ./stability { Condition }

pub data Scene {
  aboard: Stowage,
  cursor: Cursor,
  condition: Condition,
  leg: Port?,  // the leg that `condition` is for
}

pub fn of(app: App) -> Scene {
  aboard = app.plan.stacks
  Scene { aboard, cursor: app.cursor, condition: stability.on_leg(aboard, :alder), leg: :alder }
}
