import sim
import system { FakeDisk }
import ./helpers { plan_with }

with Fs, Disk, FileInfo, FileControl = FakeDisk.new()

test "whatever the disk does, the file is a whole plan, and it's current if the screen says saved" {
  start = plan_with([], [(:alder, 10), (:brora, 20), (:corran, 30)])
  io.save("plan.json", plan_file.encode(start))
  var (app, storage) = open("plan.json")
  var versions: List<Plan> = [start]
  simulate(() => {
    for _ in 0..3 {
      app.place()
      versions.push(app.plan)
      storage.catch_up("plan.json", edit app)
    }
  })

  Disk.restart(Sim.below(9))  // The power fails.
  found = plan_file.decode(Fs.files["plan.json"])
  expect versions.has(found)
  expect app.is_unsaved() or found == app.plan
}
