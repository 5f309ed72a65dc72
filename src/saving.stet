// Whether the plan is in its file, and all that the screen says about that. The reading and writing
// are in storage.stet.
import file_changes { Snapshot }

// The last two cases are the ways that a save or a quit is refused. A failure keeps the conflict
// that came before it, if there was one, so that Shift-W can still answer that.
pub type Saving =
  | new
  | saved
  | conflict(refused_at: MonotonicTime, Conflict)
  | failed(refused_at: MonotonicTime, reason: Text, earlier: Conflict?)

// Another program has changed or deleted the file.
pub data Conflict {
  found: Frozen<Snapshot>,  // what the file held when the warning appeared
  has_changed_again: Bool,  // whether the last warning came with that news
}

// Returns the conflict that Shift-W would answer.
pub fn Saving.last_conflict(self) -> read Conflict? {
  match self {
    :new | :saved => none
    :conflict(_, conflict) => conflict
    :failed(_, _, earlier) => earlier
  }
}

// Nobody reads a warning this quickly, so a key that comes sooner was typed before it was shown.
const time_to_read = 50ms

pub fn Saving.is_typed_ahead(self, now: MonotonicTime) -> Bool {
  self is :conflict(refused_at, _) | :failed(refused_at, _, _) and now - refused_at < time_to_read
}

// This follows the file's name in the title.
pub fn Saving.status(self) -> Str {
  match self {
    :new => "(new)"
    :saved => "saved"
    :conflict(_, _) | :failed(_, _, _) => "NOT SAVED"
  }
}

// This is the message's last line, for as long as the plan isn't saved.
pub fn Saving.warning(self) -> Text? {
  match self {
    :new | :saved => none
    :conflict(_, _) =>
      "Another program changed the file. Press Shift-W to replace it with this plan."
    :failed(_, reason, _) => "Can't save: {reason}. Press w to try again."
  }
}

// A terminal that's too small for the title and the message has this in their place.
pub const short_warning = "Not saved. Q quits anyway."

// Why the last key didn't save or quit. This goes above the warning, and never appears without it
// (see `App.unsaved_news_stands`).
pub table News  | text: Str {
  not_saved     | "The plan isn't saved. Q quits without it."
  gone          | "The file is gone. The plan isn't saved. Q quits without it."
  changed       | "The file has changed. The plan isn't saved. Q quits without it."
  unreadable    | "The file can't be read. The plan isn't saved. Q quits without it."
  changed_again | "The file has changed again."
}

pub fn confirmation(file_name: Str) -> Text { "Saved in {file_name}." }
