// What the pictures of the ship show.
import ./app { App, Cursor }
import ./plan { Stowage }

pub data Scene { aboard: Stowage, cursor: Cursor }

pub fn of(app: App) -> Scene { Scene { aboard: app.plan.stacks, cursor: app.cursor } }
