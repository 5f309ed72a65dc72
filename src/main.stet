// stowage [FILE]
//
// Plans the stowage of a practice ship on the whole terminal, and saves the plan as it changes.
import cli
import io
import screen_io { ScreenIo }
import terminal
import extra/term_ui as ui
import ./app { App }
import ./plan_file
import ./storage { Storage }
import ./view

// Plans where containers go on a made-up ship. For practice only.
data Options {
  file: cli.File?,  // the plan to open or start (plan.json if it's left out)
}

Options is cli.Cli { file as "FILE" }

// These two have the claims about what's read and what's overwritten.
claim never uses files except [storage.open, Storage.save_or_quit]

data State { app: App, storage: Storage }

// How long the program has to finish after a signal such as SIGTERM.
const time_to_stop = 5s

// Takes over the terminal, runs the view until it ends, and then puts the terminal back.
fn run_on_screen(path: Path, edit state: State) -> ui.Ending {
  options = ui.Options { uses_mouse: false, uses_alt: false }
  (ending, received) = terminal.full_screen(time_to_stop, screen => with ScreenIo = screen.io() {
    ui.run(edit state, options, (edit draft, edit provider) => with ui.View = edit provider {
      if view.show(edit draft.app) { draft.storage.save_or_quit(path, edit draft.app) }
      if draft.app.has_quit { ui.quit() }
    })
  })

  // If a signal stopped the program, it exits by that signal once main has returned.
  if received is some(signal) { Signals.exit_with_signal(signal) }
  ending
}

fn main() -> u8 {
  options = cli.read<Options>("stowage") catch e { return cli.report(e) }
  path: Path = if options.file is some(file) { file.path() } else { "plan.json" }
  (app, opened) = storage.open(path) catch e {
    return match e {
      io.Error(cause) => io.report(1, "stowage: {cause}")
      plan_file.Invalid(invalid) => io.report(1, "stowage: {path} isn't a plan: {invalid.reason}")
    }
  }

  var state = State { app, storage: opened }
  ending = run_on_screen(path, edit state) catch e {
    return io.report(1, "stowage: can't use the terminal: {e}")
  }

  // A signal may have cut the last save short.
  state.storage.save_or_quit(path, edit state.app)
  if state.app.is_unsaved() {
    return io.report(1, "stowage: the last changes weren't saved in {path}")
  }

  match ending {
    :quit => 0
    :interrupted => 130  // as a shell reports Ctrl-C
  }
}
