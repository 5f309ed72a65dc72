// Whether the plan is in its file, and all that the screen says about that. The reading and writing
// are in storage.stet.

// How the file compares with the plan. A `conflict` means that another program has changed it.
pub type Saving = new | saved | conflict | failed(Text)

// This follows the file's name in the title.
pub fn Saving.status(self) -> Str {
  match self {
    :new => "(new)"
    :saved => "saved"
    :conflict | :failed(_) => "NOT SAVED"
  }
}

// This is the message's last line, for as long as the plan isn't saved.
pub fn Saving.warning(self) -> Text? {
  match self {
    :new | :saved => none
    :conflict => "Another program changed the file. Press Shift-W to replace it with this plan."
    :failed(reason) => "Can't save: {reason}. Press w to try again."
  }
}

// A terminal that's too small for the title and the message has this in their place.
pub const short_warning = "Not saved. Q quits anyway."

// Why the last key didn't save or quit. This goes above the warning, until the next key.
pub table News  | text: Str {
  not_saved     | "The plan isn't saved. Q quits without it."
  gone          | "The file is gone. The plan isn't saved. Q quits without it."
  changed       | "The file has changed. The plan isn't saved. Q quits without it."
  unreadable    | "The file can't be read. The plan isn't saved. Q quits without it."
  changed_again | "The file has changed again."
}

pub fn confirmation(file_name: Str) -> Text { "Saved in {file_name}." }
