// Opens the plan's file, and keeps it up to date.
import file_changes { Snapshot }
import io
import ./app { App }
import ./plan { Plan }
import ./plan_file
import ./saving { Saving }

pub type Storage {
  contents: Snapshot,  // the file as this run last read or wrote it
  plan: Plan,
  refused_at: MonotonicTime? = none,  // when a save or a quit was last refused
  warned_of: Snapshot? = none,        // what the file held when the latest warning appeared
  has_changed_again: Bool = false,    // whether the last refusal said so
}
  claim if @contents.bytes is some(bytes) { plan_file.holds(bytes, @plan) }

// Nobody reads a warning this quickly, so a W that comes sooner was typed before it was shown.
const type_ahead = 50ms

// A file that doesn't exist yet starts with the sample cargo, and is made at the first change.
pub fn open(path: Path) -> (App, Storage) {
  claim never uses files except [files.read]

  // Only a missing file gives the sample. Any other has to be a plan, or the program doesn't start.
  claim if succeeds {
    any file_changes.snapshot(from, _) returned seen { from == path and seen == result.1.contents }
  }

  claim if succeeds and result.1.contents.bytes is some(bytes) {
    plan_file.decode(bytes) == result.0.plan
  }

  claim if succeeds { result.1.plan == result.0.plan }

  claim if succeeds {
    result.0.is_consistent() and result.0.request is none and not result.0.is_unsaved()
  }

  contents = file_changes.snapshot(path)
  opened = if contents.bytes is some(bytes) { plan_file.decode(bytes) } else { Plan.sample() }
  app = App {
    plan: opened,
    file_name: "{path.display()}",
    saving: if contents.bytes is none { :new } else { :saved },
  }

  (app, Storage { contents, plan: opened })
}

spec fn has_written(contents: Snapshot) -> Bool {
  any Snapshot.replace_if_unchanged(_, _, bytes) returned _ {
    contents.bytes is some(kept) and kept == bytes
  }
}

// Whether the file was read, and had just these contents.
spec fn has_found(path: Path, contents: Snapshot) -> Bool {
  any file_changes.snapshot(from, _) returned seen { from == path and seen == contents }
}

// Saves the plan if it has changed, if the user asked, or if the last try failed. What another
// program wrote is only replaced if the user asks after being told of it. It also answers q.
pub fn Storage.catch_up(edit self, path: Path, edit app: App) {
  // The file is only written if it's as this run left it, or if W finds it gone or as it was when
  // the warning appeared.
  claim never uses files except [files.read, Snapshot.replace_if_unchanged]
  claim before Snapshot.replace_if_unchanged(seen, to, _) {
    to == path
      and (seen == old @contents
        or ((old app).request is some(:overwrite)
          and (seen.bytes is none or seen == old @warned_of)))
  }

  // A warning is about what the file has just been found to hold.
  claim if @warned_of is some(found) and @warned_of != old @warned_of {
    has_found(path, found) and app.saving is :conflict
  }

  // One that's on show is only renewed by W, which says so.
  claim if (old app).saving is :conflict
      and (old @warned_of) is some(shown)
      and @warned_of is some(found)
      and found != shown {
    (old app).request is some(:overwrite) and app.notice == :unsaved(:changed_again)
  }

  claim app.request is none

  // Q writes nothing. Otherwise it tries whenever there's something to save, unless W can't read
  // the file.
  claim if (old app).has_quit and (old app).is_unsaved() {
    Snapshot.replace_if_unchanged never called and app.is_unsaved()
  } else if (old app).request is some(:save | :overwrite) or (old self).is_behind(old app) {
    Snapshot.replace_if_unchanged called
      or ((old app).request is some(:overwrite)
        and read_again failed _
        and app.saving is :failed(_))
  }

  claim not has_written(@contents) or app.saving is :saved

  // What's written reopens as the plan on the screen.
  claim before Snapshot.replace_if_unchanged(_, _, bytes) {
    plan_file.decode(bytes) == (old app).plan
  }

  // Unless the screen says that it isn't saved, the plan is the one that was last read or written.
  claim app.is_unsaved() or @plan == app.plan
  claim has_written(@contents) or (@plan == old @plan and @contents == old @contents)
  claim has_written(@contents) or app.is_unsaved() or app.saving == (old app).saving

  // q quits exactly if the plan is saved and the file is found unchanged, or the plan is a new one
  // that was never changed. Otherwise it's flagged as not saved, unless it has only now been saved.
  claim if not (old app).has_quit {
    app.has_quit
      == ((old app).request is some(:quit)
        and not (old self).is_behind(old app)
        and (@contents.bytes is none or has_found(path, @contents)))
  }

  claim if (old app).request is some(:quit) {
    app.has_quit or app.is_unsaved() or has_written(@contents)
  }

  // So it never quits on a plan that was opened or saved, unless that's the plan in the file.
  claim if app.has_quit and not (old app).has_quit and (old @contents).bytes is not none {
    any file_changes.snapshot(from, _) returned seen {
      from == path and seen.bytes is some(bytes) and plan_file.holds(bytes, app.plan)
    }
  }

  // When q looks at the file, it never writes it.
  claim if (old app).request is some(:quit) and not (old self).is_behind(old app) {
    Snapshot.replace_if_unchanged never called
  }

  // Once the plan is saved, no word that it isn't is left behind.
  claim if (old app).unsaved_news_stands() { app.unsaved_news_stands() }

  // Saving never changes the plan, or what a suggestion is about.
  claim app.plan == (old app).plan
  claim if (old app).is_consistent() { app.is_consistent() }

  request = app.request.take()
  if app.has_quit and app.is_unsaved() { return }
  if request is some(:quit) and not @is_behind(app) { return @quit_if_kept(path, edit app) }
  is_asked = request is not none
  if not (is_asked or @is_behind(app)) { return }

  is_typed_ahead = @refused_at is some(then) and Clock.monotonic() - then < type_ahead
  is_answer = request is some(:overwrite) and not is_typed_ahead
  expected = if is_answer {
    @replaceable(path) catch e { return @refuse_unreadable(e, edit app) }
  } else {
    @contents
  }

  text = plan_file.encode(app.plan)
  expected.replace_if_unchanged(path, text) catch e {
    if e.reason is :changed { return @warn(path, edit app, is_answer, is_typed_ahead) }
    return @refuse(:failed("{e.reason}"), edit app)
  }

  self = Storage { contents: Snapshot { bytes: text.into_bytes() }, plan: app.plan }
  app.saving = :saved
  if app.notice is some(:unsaved(_)) { app.notice = none }
  if is_asked { app.notice = :done(saving.confirmation(app.file_name)) }
}

fn Storage.is_behind(self, app: App) -> Bool { app.plan != @plan or app.is_unsaved() }

// Returns what the file has to hold for W to write it.
fn Storage.replaceable(self, path: Path) -> Snapshot {
  found = read_again(path)
  if found.bytes is none or found == @warned_of { found } else { @contents }
}

// Warns that another program has changed the file. Only W renews a warning that's on show.
fn Storage.warn(edit self, path: Path, edit app: App, is_answer: Bool, is_typed_ahead: Bool) {
  is_renewed = is_answer and @warned_of is not none
  if is_answer or app.saving is not :conflict {
    @warned_of = read_again(path) catch e { return @refuse_unreadable(e, edit app) }
  }

  // A key that was typed ahead mustn't wipe the new warning before it can be read.
  @has_changed_again = is_renewed or (is_typed_ahead and @has_changed_again)
  @refuse(:conflict, edit app)
  if @has_changed_again { app.notice = :unsaved(:changed_again) }
}

fn Storage.refuse(edit self, outcome: Saving, edit app: App) {
  app.saving = outcome
  @refused_at = Clock.monotonic()
}

fn Storage.refuse_unreadable(edit self, problem: io.Error, edit app: App) {
  @refuse(:failed("{problem.reason}"), edit app)
  app.notice = :unsaved(:unreadable)
}

// Quits if the file is still as this run left it. If it isn't, that counts as a refused save.
fn Storage.quit_if_kept(edit self, path: Path, edit app: App) {
  // A new plan that has no file yet has nothing to lose.
  if @contents.bytes is not none {
    found = read_again(path) catch e { return @refuse_unreadable(e, edit app) }
    if found != @contents {
      @warned_of = found
      @refuse(:conflict, edit app)
      app.notice = :unsaved(if found.bytes is none { :gone } else { :changed })
      return
    }
  }

  app.has_quit = true
}

// Reading a named pipe would wait for a writer, with the screen frozen.
fn read_again(path: Path) -> Snapshot {
  if io.stat(path) is some(stat) and stat.kind is not :file { fail io.error(path, :not_file) }
  file_changes.snapshot(path)
}
