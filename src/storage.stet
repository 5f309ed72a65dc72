// Opens the plan's file, and keeps it up to date.
import file_changes { Snapshot }
import io
import ./app { App }
import ./plan { Plan }
import ./plan_file

pub type Storage {
  contents: Snapshot,  // the file as this run last read or wrote it
  plan: Plan,
  refused_at: MonotonicTime? = none,  // when a save last failed
}

// Nobody reads a warning this quickly, so a W that comes sooner was typed before it was shown.
const type_ahead = 50ms

// A file that doesn't exist yet starts with the sample cargo, and is made at the first change.
pub fn open(path: Path) -> (App, Storage) {
  claim never uses files except [files.read]

  // Only a missing file gives the sample. Any other has to be a plan, or the program doesn't start.
  claim if succeeds {
    any file_changes.snapshot(from, _) returned seen { from == path and seen == result.1.contents }
  }

  claim if succeeds and result.1.contents.bytes is some(bytes) {
    plan_file.decode(bytes) == result.0.plan
  }

  claim if succeeds { result.1.plan == result.0.plan }

  claim if succeeds {
    result.0.is_consistent() and result.0.request is none and not result.0.is_unsaved()
  }

  contents = file_changes.snapshot(path)
  opened = if contents.bytes is some(bytes) { plan_file.decode(bytes) } else { Plan.sample() }
  app = App {
    plan: opened,
    file_name: "{path.display()}",
    saving: if contents.bytes is none { :new } else { :saved },
  }

  (app, Storage { contents, plan: opened })
}

spec fn has_written(contents: Snapshot) -> Bool {
  any io.save(_, bytes, _) returned _ { contents.bytes is some(kept) and kept == bytes }
    or any Snapshot.replace_if_unchanged(_, _, bytes) returned _ {
      contents.bytes is some(kept) and kept == bytes
    }
}

// Saves the plan if it has changed, if the user asked, or if the last try failed. What another
// program wrote is only replaced if the user asks after being told of it.
pub fn Storage.catch_up(edit self, path: Path, edit app: App) {
  // The file is only replaced if it's as this run left it, or if W was pressed during a conflict.
  claim never uses files except [io.save, Snapshot.replace_if_unchanged]
  claim before Snapshot.replace_if_unchanged(seen, to, _) { seen == old @contents and to == path }
  claim before io.save(to, _, _) {
    (old app).request is some(:overwrite) and (old app).saving is :conflict and to == path
  }

  claim app.request is none

  // It tries whenever there's something to save, and only reports a problem if that try failed.
  claim if (old app).request is not none or (old app).plan != old @plan or (old app).is_unsaved() {
    io.save called or Snapshot.replace_if_unchanged called
  }

  claim not has_written(@contents) or app.saving is :saved

  // What's written reopens as the plan on the screen.
  claim before Snapshot.replace_if_unchanged(_, _, bytes) {
    plan_file.decode(bytes) == (old app).plan
  }

  claim before io.save(_, bytes, _) { plan_file.decode(bytes) == (old app).plan }

  // Unless the screen says that it isn't saved, the plan is the one that was last read or written.
  claim app.is_unsaved() or @plan == app.plan
  claim has_written(@contents) or (@plan == old @plan and @contents == old @contents)
  claim has_written(@contents) or app.is_unsaved() or app.saving == (old app).saving

  // Saving never changes the plan, or what a suggestion is about.
  claim app.plan == (old app).plan
  claim if (old app).is_consistent() { app.is_consistent() }

  request = app.request.take()
  is_asked = request is not none
  if not (is_asked or app.plan != @plan or app.is_unsaved()) { return }

  is_answer = request is some(:overwrite)
    and app.saving is :conflict
    and @refused_at is some(then)
    and Clock.monotonic() - then >= type_ahead
  text = plan_file.encode(app.plan)
  {
    if is_answer { io.save(path, text) } else { @contents.replace_if_unchanged(path, text) }
  } catch e {
    app.saving = if e.reason is :changed { :conflict } else { :failed("{e.reason}") }
    @refused_at = Clock.monotonic()
    return
  }

  self = Storage { contents: Snapshot { bytes: text.into_bytes() }, plan: app.plan }
  app.saving = :saved
  if is_asked { app.notice = :done("Saved in {app.file_name}.") }
}
