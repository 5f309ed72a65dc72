import sim
import system { FakeDisk }
import tasks
import extra/tui { Key }
import ./controls
import ./helpers { plan_with }

with Fs, Disk, FileInfo, FileControl = FakeDisk.new()

test "whatever the disk does, the file is a whole plan, and it's current if the screen says saved" {
  start = plan_with([], [(:alder, 10), (:brora, 20), (:corran, 30)])
  io.save("plan.json", plan_file.encode(start))
  var (app, storage) = open("plan.json")
  var versions: List<Plan> = [start]
  simulate(() => {
    for _ in 0..3 {
      app.place()
      versions.push(app.plan)
      storage.catch_up("plan.json", edit app)
    }
  })

  Disk.restart(Sim.below(9))  // The power fails.
  found = plan_file.decode(Fs.files["plan.json"])
  expect versions.has(found)
  expect app.is_unsaved() or found == app.plan
}

test "whatever the disk does, another program's file stays as it is unless W is pressed" {
  io.save("plan.json", plan_file.encode(plan_with([], [(:alder, 10), (:brora, 20)])))
  var (app, storage) = open("plan.json")
  io.save("plan.json", "someone else's")
  simulate(
    () => for _ in 0..3 {
      app.place()
      storage.catch_up("plan.json", edit app)
      _ = tasks.sleep(1s)
    }
  )

  expect app.is_unsaved() and Fs.files["plan.json"] == "someone else's".bytes
}

test "whatever the disk does, q only quits if the file holds the plan" {
  io.save("plan.json", plan_file.encode(plan_with([], [(:alder, 10), (:brora, 20)])))
  var (app, storage) = open("plan.json")
  is_deleted = each(false, true)
  simulate(() => {
    app.place()
    storage.catch_up("plan.json", edit app)
  })

  if is_deleted { io.remove("plan.json") }
  held = Fs.files.get("plan.json").map(bytes => plan_file.decode(bytes))
  simulate(() => {
    app.quit()
    storage.catch_up("plan.json", edit app)
  })

  expect held == app.plan or not app.has_quit
}

// The keys that have a job while nothing is wrong with the file.
fn everyday_keys() -> List<Key> {
  others: List<Key> = [:enter, :tab, :escape, :left, :right, :up, :down, :page_up, :page_down]
  others + "hjkl[]12345np xsauvbw?qQt+-fe".char_list().map(letter => Key.char(letter))
}

// A key of any kind, or the one that saves, and the pause before it.
data Stroke { choice: u8?, pause_ms: u16 }

test "no everyday keys, at any pace, replace another program's file" (strokes: List<Stroke>) {
  set_time_limit(120s)
  io.save("plan.json", plan_file.encode(plan_with([], [(:alder, 10), (:brora, 20)])))
  var (app, storage) = open("plan.json")
  io.save("plan.json", "someone else's")
  keys = everyday_keys()
  for stroke in strokes.first_items(30) {
    _ = tasks.sleep(Duration.from_ms(stroke.pause_ms))
    controls.press(edit app, stroke.choice.map(choice => keys[choice % keys.size]) else :char('w'))
    storage.catch_up("plan.json", edit app)
    expect Fs.files["plan.json"] == "someone else's".bytes
  }
}

test "of three copies that save at the same time, one succeeds and the others are warned" {
  io.save("plan.json", plan_file.encode(plan_with([], [(:alder, 10), (:brora, 20), (:corran, 30)])))
  copies = [0, 1, 2].map(index => (index, open("plan.json")))
  simulate(only: [], () => {
    ends = tasks.map(copies, ((index, opened)) => {
      var (app, storage) = copy opened
      app.select_by(index)
      app.place()
      storage.catch_up("plan.json", edit app)
      app
    })

    expect ends.count(app => app.saving is :conflict) == 2
    expect ends.first_where(app => app.saving is :saved)?.plan
      == plan_file.decode(Fs.files["plan.json"])
  })
}
