// Opens the plan's file, and keeps it up to date.
import file_changes { Snapshot }
import io
import ./app { App }
import ./plan { Plan }
import ./plan_file

pub type Storage {
  contents: Snapshot,  // the file as this run last read or wrote it
  plan: Plan,
  refused_at: MonotonicTime? = none,  // when a save last failed
}

// Nobody reads a warning this quickly, so a w that comes sooner was typed before it was shown.
const type_ahead = 50ms

// A file that doesn't exist yet starts with the sample cargo, and is made at the first change.
pub fn open(path: Path) -> (App, Storage) {
  claim if succeeds { result.0.is_consistent() }

  contents = file_changes.snapshot(path)
  opened = if contents.bytes is some(bytes) { plan_file.decode(bytes) } else { Plan.sample() }
  app = App {
    plan: opened,
    file_name: "{path.display()}",
    saving: if contents.bytes is none { :new } else { :saved },
  }

  (app, Storage { contents, plan: opened })
}

// Saves the plan if it has changed, if the user asked, or if the last try failed. What another
// program wrote is only replaced if the user asks after being told of it.
pub fn Storage.catch_up(edit self, path: Path, edit app: App) {
  // Saving never changes the plan, or what a suggestion is about.
  claim app.plan == (old app).plan
  claim if (old app).is_consistent() { app.is_consistent() }

  is_asked = replace(edit app.wants_save, false)
  if not (is_asked or app.plan != @plan or app.is_unsaved()) { return }

  is_answer = is_asked and @refused_at is some(then) and Clock.monotonic() - then >= type_ahead
  text = plan_file.encode(app.plan)
  {
    if is_answer and app.saving is :conflict {
      io.save(path, text)
    } else {
      @contents.replace_if_unchanged(path, text)
    }
  } catch e {
    app.saving = if e.reason is :changed { :conflict } else { :failed("{e.reason}") }
    @refused_at = Clock.monotonic()
    return
  }

  self = Storage { contents: Snapshot { bytes: text.into_bytes() }, plan: app.plan }
  app.saving = :saved
  if is_asked { app.notice = :done("Saved in {app.file_name}.") }
}
