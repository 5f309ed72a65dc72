import sim
import system { FakeDisk }
import tasks
import ./controls
import ./helpers { plan_with }
import ./keys { all_but_shift_w }
import ./screens { frame_after }

with Fs, Disk, FileInfo, FileControl = FakeDisk.new()

test "whatever the disk does, the file is a whole plan, and it's current if the screen says saved" {
  start = plan_with([], [(:alder, 10), (:brora, 20), (:corran, 30)])
  io.save("plan.json", plan_file.encode(start))
  var (app, storage) = open("plan.json")
  var versions: List<Plan> = [start]
  simulate(() => {
    for _ in 0..3 {
      app.place()
      versions.push(app.plan)
      storage.save_or_quit("plan.json", edit app)
    }
  })

  Disk.restart(Sim.below(9))  // The power fails.
  found = plan_file.decode(Fs.files["plan.json"])
  expect versions.has(found)
  expect app.is_unsaved() or found == app.plan
}

test "whatever the disk does, another program's file stays as it is unless W is pressed" {
  io.save("plan.json", plan_file.encode(plan_with([], [(:alder, 10), (:brora, 20)])))
  var (app, storage) = open("plan.json")
  io.save("plan.json", "someone else's")
  simulate(
    () => for _ in 0..3 {
      app.place()
      storage.save_or_quit("plan.json", edit app)
      _ = tasks.sleep(1s)
    }
  )

  expect app.is_unsaved() and Fs.files["plan.json"] == "someone else's".bytes
}

test "whatever the disk does, q only quits if the file holds the plan" {
  io.save("plan.json", plan_file.encode(plan_with([], [(:alder, 10), (:brora, 20)])))
  var (app, storage) = open("plan.json")
  is_deleted = each(false, true)
  simulate(() => {
    app.place()
    storage.save_or_quit("plan.json", edit app)
  })

  if is_deleted { io.remove("plan.json") }
  held = Fs.files.get("plan.json").map(bytes => plan_file.decode(bytes))
  simulate(() => {
    app.quit()
    storage.save_or_quit("plan.json", edit app)
  })

  expect held == app.plan or not app.has_quit
}

// A key of any kind, or the one that saves, and the pause before it.
data Stroke { choice: u8?, pause_ms: u16 }

test "no everyday keys, at any pace, replace another program's file" (strokes: List<Stroke>) {
  set_time_limit(120s)
  io.save("plan.json", plan_file.encode(plan_with([], [(:alder, 10), (:brora, 20)])))
  var (app, storage) = open("plan.json")
  io.save("plan.json", "someone else's")
  keys = all_but_shift_w()
  for stroke in strokes.first_items(30) {
    _ = tasks.sleep(Duration.from_ms(stroke.pause_ms))
    controls.press(edit app, stroke.choice.map(choice => keys[choice % keys.size]) else :char('w'))
    storage.save_or_quit("plan.json", edit app)
    expect Fs.files["plan.json"] == "someone else's".bytes
  }
}

test "of three copies that save at the same time, one succeeds and the others are warned" {
  io.save("plan.json", plan_file.encode(plan_with([], [(:alder, 10), (:brora, 20), (:corran, 30)])))
  copies = [0, 1, 2].map(index => (index, open("plan.json")))
  simulate(only: [], () => {
    ends = tasks.map(copies, ((index, opened)) => {
      var (app, storage) = copy opened
      app.select_by(index)
      app.place()
      storage.save_or_quit("plan.json", edit app)
      app
    })

    expect ends.count(app => app.saving is :conflict(_, _)) == 2
    expect ends.first_where(app => app.saving is :saved)?.plan
      == plan_file.decode(Fs.files["plan.json"])
  })
}

// What may be done to the file between two keys. `restore` puts back what this run last saved.
type Meddling = nothing | write_one | write_two | delete | restore | deny

// The keys are typed together, after a pause in which the screen is read. None stands for W.
data Turn { meddling: Meddling, key: u8?, typed_ahead: List<u8?> }

fn key_of(choice: u8?) -> Text {
  keys = "l-+suwvq".char_list()
  "{choice.map(index => keys[index % keys.size]) else 'W'}"
}

fn file_text() -> Text? { Fs.files.get("plan.json").map(bytes => bytes.utf8_lossy()) }

fn meddle(meddling: Meddling, own: Str) {
  Fs.denied = []
  match meddling {
    :nothing => {}
    :write_one => io.save("plan.json", "one")
    :write_two => io.save("plan.json", "two")
    :delete => io.remove("plan.json")
    :restore => io.save("plan.json", own)
    :deny => Fs.denied = ["plan.json"]
  }
}

test "whatever is done to the file, W replaces just what it held when the warning appeared" (
  turns: List<Turn>,
) {
  set_time_limit(120s)
  var own = plan_file.encode(plan_with([], [(:alder, 10)]))
  io.save("plan.json", own)
  var (app, storage) = open("plan.json")
  var is_warning_shown = false, warned_of: Text? = none
  for turn in turns.first_items(30) {
    _ = tasks.sleep(1s)
    meddle(turn.meddling, own)
    held = file_text()
    for choice in [turn.key] + turn.typed_ahead.first_items(2) {
      _ = frame_after(edit app, key_of(choice))
      storage.save_or_quit("plan.json", edit app)
      if app.has_quit { return }
    }

    screen = frame_after(edit app, "").text()
    is_answer = turn.key is none and turn.meddling is not :deny
    if held is not none and held != own {
      expect (file_text() != held) == (is_answer and held == warned_of)
      if is_answer and is_warning_shown {
        expect screen.contains("The file has changed again.") == (held != warned_of)
      }
    } else if is_answer and is_warning_shown {
      expect screen.contains("plan.json saved")
    }

    was_shown = replace(edit is_warning_shown, screen.contains("Press Shift-W"))
    if is_warning_shown and (is_answer or not was_shown) { warned_of = held }
    if not screen.contains("NOT SAVED") { warned_of = none }
    if file_text() != held { own = file_text() else panic("it never removes the file") }
  }
}

// A key that's typed by itself, on a terminal that may be too small to show the plan.
data SizedTurn { meddling: Meddling, key: u8, is_small: Bool }

const words_for_saved = ["plan.json saved", "Saved in"]
const words_for_unsaved = ["NOT SAVED", "Not saved", "isn't saved", "Can't save", "The file"]

test "whatever is done to the file, at any size, the screen's words agree on whether it's saved" (
  turns: List<SizedTurn>,
) {
  set_time_limit(120s)
  var own = plan_file.encode(plan_with([], [(:alder, 10)]))
  io.save("plan.json", own)
  var (app, storage) = open("plan.json")
  keys = "qjW-w?".char_list()
  for turn in turns.first_items(30) {
    _ = tasks.sleep(1s)
    meddle(turn.meddling, own)
    held = file_text()
    key = keys[turn.key % keys.size]
    _ = frame_after(edit app, "{key}", if turn.is_small { (70, 20) } else { (80, 24) })
    storage.save_or_quit("plan.json", edit app)
    if app.has_quit { return }
    if file_text() != held { own = file_text() else panic("it never removes the file") }

    // The help would cover the message.
    var uncovered = App { ..app, shows_help: false }
    for size in [(80, 24), (70, 20)] {
      screen = frame_after(edit uncovered, "", size).text()
      expect words_for_unsaved.any(words => screen.contains(words)) == app.is_unsaved()
      expect not (app.is_unsaved() and words_for_saved.any(words => screen.contains(words)))
    }
  }
}
