// Opens the plan's file, and keeps it up to date.
import file_changes { Snapshot }
import io
import ./app { App }
import ./plan { Plan }
import ./plan_file
import ./saving { Conflict, News }

pub type Storage {
  contents: Snapshot,  // the file as this run last read or wrote it
  plan: Plan,
}
  claim if @contents.bytes is some(bytes) { plan_file.holds(bytes, @plan) }

// A file that doesn't exist yet starts with the sample cargo, and is made at the first change.
pub fn open(path: Path) -> (App, Storage) {
  claim never uses files except [files.read]

  // Only a missing file gives the sample. Any other has to be a plan, or the program doesn't start.
  claim if succeeds {
    any file_changes.snapshot(from, _) returned seen { from == path and seen == result.1.contents }
  }

  claim if succeeds and result.1.contents.bytes is some(bytes) {
    plan_file.decode(bytes) == result.0.plan
  }

  claim if succeeds { result.1.plan == result.0.plan }

  claim if succeeds {
    result.0.is_consistent() and result.0.request is none and not result.0.is_unsaved()
  }

  contents = file_changes.snapshot(path)
  opened = if contents.bytes is some(bytes) { plan_file.decode(bytes) } else { Plan.sample() }
  app = App {
    plan: opened,
    file_name: "{path.display()}",
    saving: if contents.bytes is none { :new } else { :saved },
  }

  (app, Storage { contents, plan: opened })
}

spec fn has_written(contents: Snapshot) -> Bool {
  any Snapshot.replace_if_unchanged(_, _, bytes) returned _ {
    contents.bytes is some(kept) and kept == bytes
  }
}

// Whether the file was read, and had just these contents.
spec fn has_found(path: Path, contents: Snapshot) -> Bool {
  any file_changes.snapshot(from, _) returned seen { from == path and seen == contents }
}

// What the file held when the latest warning about it appeared.
spec fn warned_of(app: App) -> Snapshot? {
  if app.saving is :conflict(_, conflict) | :failed(_, _, some(conflict)) {
    conflict.found
  } else {
    none
  }
}

// Acts on a request to save, overwrite or quit, and otherwise saves the plan if the file is behind
// it. It's called after every key.
pub fn Storage.save_or_quit(edit self, path: Path, edit app: App) {
  // The file is only written if it's as this run left it, or if W finds it gone or as it was when
  // the warning appeared.
  claim never uses files except [files.read, Snapshot.replace_if_unchanged]
  claim before Snapshot.replace_if_unchanged(seen, to, _) {
    to == path
      and (seen == old @contents
        or ((old app).request is some(:overwrite)
          and (seen.bytes is none or seen == warned_of(old app))))
  }

  // A warning is about what the file has just been found to hold.
  claim if warned_of(app) is some(found) and found != warned_of(old app) {
    has_found(path, found) and app.saving is :conflict(_, _)
  }

  // One that's on show is only renewed by W, which says so.
  claim if (old app).saving is :conflict(_, shown)
      and warned_of(app) is some(found)
      and found != shown.found {
    (old app).request is some(:overwrite) and app.notice == :unsaved(:changed_again)
  }

  claim app.request is none

  // Q writes nothing. Otherwise it tries whenever there's something to save, unless W can't read
  // the file.
  claim if (old app).has_quit and (old app).is_unsaved() {
    Snapshot.replace_if_unchanged never called and app.is_unsaved()
  } else if (old app).request is some(:save | :overwrite) or (old self).is_behind(old app) {
    Snapshot.replace_if_unchanged called
      or ((old app).request is some(:overwrite)
        and read_again failed _
        and app.saving is :failed(_, _, _))
  }

  claim not has_written(@contents) or app.saving is :saved

  // What's written reopens as the plan on the screen.
  claim before Snapshot.replace_if_unchanged(_, _, bytes) {
    plan_file.decode(bytes) == (old app).plan
  }

  // Unless the screen says that it isn't saved, the plan is the one that was last read or written.
  claim app.is_unsaved() or @plan == app.plan
  claim has_written(@contents) or (@plan == old @plan and @contents == old @contents)
  claim has_written(@contents) or app.is_unsaved() or app.saving == (old app).saving

  // q quits exactly if the plan is saved and the file is found unchanged, or the plan is a new one
  // that was never changed. Otherwise it's flagged as not saved, unless it has only now been saved.
  claim if not (old app).has_quit {
    app.has_quit
      == ((old app).request is some(:quit)
        and not (old self).is_behind(old app)
        and (@contents.bytes is none or has_found(path, @contents)))
  }

  claim if (old app).request is some(:quit) {
    app.has_quit or app.is_unsaved() or has_written(@contents)
  }

  // So it never quits on a plan that was opened or saved, unless that's the plan in the file.
  claim if app.has_quit and not (old app).has_quit and (old @contents).bytes is not none {
    any file_changes.snapshot(from, _) returned seen {
      from == path and seen.bytes is some(bytes) and plan_file.holds(bytes, app.plan)
    }
  }

  // When q looks at the file, it never writes it.
  claim if (old app).request is some(:quit) and not (old self).is_behind(old app) {
    Snapshot.replace_if_unchanged never called
  }

  // Once the plan is saved, no word that it isn't is left behind.
  claim if (old app).unsaved_news_stands() { app.unsaved_news_stands() }

  // Saving never changes the plan, or what a suggestion is about.
  claim app.plan == (old app).plan
  claim if (old app).is_consistent() { app.is_consistent() }

  request = app.request.take()
  if app.has_quit and app.is_unsaved() { return }  // Shift-Q

  is_typed_ahead = app.saving.is_typed_ahead(Clock.monotonic())
  {
    match request {
      none if not @is_behind(app) => return
      some(:quit) if not @is_behind(app) => return @quit_if_kept(path, edit app)
      some(:overwrite) if not is_typed_ahead => @overwrite(path, edit app)
      else => @save(path, edit app, is_typed_ahead)
    }
  } catch e {
    match e {
      io.Error(unwritten) => note_failure(edit app, unwritten)
      Unreadable(unread) => {
        note_failure(edit app, unread.cause)
        app.notice = :unsaved(:unreadable)
      }
    }
  }

  if request is not none and app.saving is :saved {
    app.notice = :done(saving.confirmation(app.file_name))
  }
}

fn Storage.is_behind(self, app: App) -> Bool { app.plan != @plan or app.is_unsaved() }

// An ordinary save only replaces the file as this run left it.
fn Storage.save(edit self, path: Path, edit app: App, is_typed_ahead: Bool) {
  if write_over(@contents, path, app.plan) is some(written) {
    return @note_saved(written, edit app)
  }

  // Only Shift-W renews a warning that's on show.
  found = if app.saving is :conflict(_, shown) { shown.found } else { Frozen.of(read_again(path)) }

  // A key that was typed ahead mustn't wipe this news before it can be read.
  keeps_news = is_typed_ahead and app.saving.last_conflict()?.has_changed_again == true
  warn(edit app, found, if keeps_news { :changed_again } else { none })
}

// Shift-W may also write a file that's gone, or that holds what the user was warned about. With any
// other it tries an ordinary save, which works if the file has been put back as this run left it.
fn Storage.overwrite(edit self, path: Path, edit app: App) {
  found = read_again(path)
  answered = app.saving.last_conflict()
  was_warned_of = answered is some(conflict) and found.bytes == conflict.found.bytes
  expected = if found.bytes is none or was_warned_of { found } else { @contents }
  if write_over(expected, path, app.plan) is some(written) { return @note_saved(written, edit app) }

  warn(edit app, Frozen.of(read_again(path)), if answered is none { none } else { :changed_again })
}

// Quits if the file is still as this run left it. If it isn't, that counts as a refused save.
fn Storage.quit_if_kept(self, path: Path, edit app: App) {
  // A new plan that has no file yet has nothing to lose.
  if @contents.bytes is not none {
    found = read_again(path)
    if found != @contents {
      news: News = if found.bytes is none { :gone } else { :changed }
      return warn(edit app, Frozen.of(found), news)
    }
  }

  app.has_quit = true
}

// Writes the plan, and returns what the file then holds. If it didn't hold what was expected, this
// writes nothing and returns none.
fn write_over(expected: Snapshot, path: Path, stowed: Plan) -> Storage? {
  text = plan_file.encode(stowed)
  expected.replace_if_unchanged(path, text) catch io.Error { reason: :changed, .. } { return none }
  Storage { contents: Snapshot { bytes: text.into_bytes() }, plan: stowed }
}

fn Storage.note_saved(edit self, take written: Storage, edit app: App) {
  self = written
  app.saving = :saved
  if app.notice is some(:unsaved(_)) { app.notice = none }
}

// Warns that another program has left the file like this. Any news replaces the key's own notice.
fn warn(edit app: App, take found: Frozen<Snapshot>, news: News?) {
  conflict = Conflict { found, has_changed_again: news is some(:changed_again) }
  app.saving = :conflict(Clock.monotonic(), conflict)
  if news is some(why) { app.notice = :unsaved(why) }
}

fn note_failure(edit app: App, cause: io.Error) {
  app.saving = :failed(Clock.monotonic(), "{cause.reason}", app.saving.last_conflict())
}

data Unreadable { cause: io.Error }

// Reading a named pipe would wait for a writer, with the screen frozen.
fn read_again(path: Path) -> Snapshot {
  {
    if io.stat(path) is some(stat) and stat.kind is not :file { fail io.error(path, :not_file) }
    file_changes.snapshot(path)
  } catch cause {
    fail Unreadable { cause }
  }
}
