// These tests run the real main on a simulated machine, with a terminal and a disk.
import tasks
import extra/tui
import server/scenarios {
  HostProcess, becomes_true, main_host, read_file, run_command, start_command, write_file,
}
import ./helpers
import ./keys { working_key }
import ./plan { Plan }
import ./screens { leg_row, message_in }

fn screen(program: HostProcess) -> Text {
  var pane = tui.Pane.new(80, 24, 0)
  _ = pane.push(program.terminal_output().bytes)
  pane.frame(0).text()
}

// Types the keys, and waits for the screen to show the text.
fn press(program: HostProcess, keys: Str, expected: Str) {
  program.type_text(keys)
  expect becomes_true(5s, () => screen(program).contains(expected))
}

fn start(arguments: Str) -> HostProcess {
  program = start_command(arguments, has_terminal: true)
  press(program, "", "PRACTICE")
  program
}

fn quit(program: HostProcess, key: Str = "q") -> Int? {
  program.type_text(key)
  program.wait_for_exit(5s)
}

fn saved(path: Str) -> Plan {
  plan_file.decode(read_file(path) else panic("it wasn't saved"))
}

// Types the keys once there's been time to read the screen, and returns the screen that they leave.
fn after_pause(program: HostProcess, keys: Str) -> Text {
  _ = tasks.sleep(1s)
  program.type_text(keys)
  _ = tasks.sleep(1s)
  screen(program)
}

fn delete(path: Str) {
  main_host().edit_disk(disk => { _ = disk.files.swap_remove(path) })
}

test "the README's first voyage goes as it says" with scenarios {
  set_time_limit(120s)
  scenarios.run(main, autostart: false, () => {
    program = start("first.json")
    press(program, "s", "Enter puts #401 in 06-02-02")
    press(program, "\ra", "Placed 119 boxes")
    press(program, "xkkx", "Swapped the boxes in 06-02-02 and 06-02-06.")
    expect screen(program).contains("[D32*]") and screen(program).contains("D22*")
    expect leg_row(screen(program), "C Corran") == "2.07 0.39A 0.25A 0.2°S 2"
    press(program, "vvvvv", "In the way at Corran: 2")
    press(program, "vvv", "The voyage took 2 extra lifts in all.")
    expect quit(program) == 0

    press(start("first.json"), "t+lflf-", "Alder     10~ 200 [190~]  0   5.39")
  })
}

// Starting and stopping

// Whether the program has left the terminal's alternate screen.
fn has_put_terminal_back(program: HostProcess) -> Bool {
  program.terminal_output().cut_text("PRACTICE").1?.contains("\x1b[?1049l") == true
}

test "q quits, and the terminal is put back" with scenarios {
  scenarios.run(main, autostart: false, () => {
    program = start("")
    expect quit(program) == 0 and has_put_terminal_back(program)
  })
}

test "Ctrl-C isn't a success" with scenarios {
  scenarios.run(main, autostart: false, () => { expect quit(start(""), "\x03") == 130 })
}

test "the terminal is put back after SIGTERM" with scenarios {
  scenarios.run(main, autostart: false, () => {
    program = start("")
    program.signal(:term)
    expect program.wait_for_exit(5s) == 143 and has_put_terminal_back(program)
  })
}

test "it says so if there's no terminal" with scenarios {
  scenarios.run(main, autostart: false, () => {
    ended = run_command("")
    expect ended.exit_code == 1 and ended.stderr.contains("can't use the terminal")
  })
}

// Opening a file

test "a long file name is cut short in the title, and is whole in the message" with scenarios {
  scenarios.run(main, autostart: false, () => {
    name = "monday-morning-practice-for-the-second-mate.json"
    program = start(name)
    title = screen(program).lines()[0]
    expect title.starts_with("MV Halcyon  monday-morning-practice… (new)")
    expect title.ends_with(" FOR PRACTICE ONLY: simplified model")

    press(program, "w", "Saved in {name}.")
    expect screen(program).starts_with("MV Halcyon  monday-morning-practice… saved")
  })
}

test "a file that can't be read isn't taken for a new plan" with scenarios {
  scenarios.run(main, autostart: false, () => {
    write_file("plans/monday.json", "")
    ended = run_command("plans")
    expect ended.exit_code == 1 and ended.stderr.starts_with("stowage: \"plans\": ")
  })
}

test "a file that isn't a plan is left alone" with scenarios {
  scenarios.run(main, autostart: false, () => {
    write_file("notes.txt", "shopping list")
    ended = run_command("notes.txt")
    expect ended.exit_code == 1 and ended.stderr.contains("isn't a plan")
    expect read_file("notes.txt") == "shopping list"
  })
}

test "a file whose ballast is damaged is left alone, and one with an empty tank opens"
    with scenarios {
  scenarios.run(main, autostart: false, () => {
    for damaged in [
      helpers.file_with_tanks([("alder", "fore", 110)]),
      helpers.file_with_tanks([("alder", "fore", 15)]),
      helpers.file_with_tanks([("alder", "fore", -10)]),
      helpers.file_with_tanks([("alder", "wing", 10)]),
      helpers.file_with_tanks([("alder", "fore", 10), ("alder", "fore", 10)]),
    ] {
      write_file("plan.json", damaged)
      ended = run_command("")
      expect ended.exit_code == 1 and ended.stderr.contains("isn't a plan")
      expect read_file("plan.json") == damaged
    }

    write_file("plan.json", helpers.file_with_tanks([("alder", "fore", 0)]))
    expect quit(start("")) == 0
  })
}

// Saving

test "a plan is saved as it changes, and reopens after a kill" with scenarios {
  scenarios.run(main, autostart: false, () => {
    first = start("trip.json")
    press(first, "\r\r", "118 of 120")
    first.signal(:kill)

    second = start("trip.json")
    press(second, "", "10-02-02 #401")
    press(second, " ", "119 of 120")
    expect quit(second) == 0 and saved("trip.json").quay.size == 119
  })
}

test "water is saved as it's pumped, and is there for the voyage once the plan reopens"
    with scenarios {
  scenarios.run(main, autostart: false, () => {
    first = start("")
    press(first, "tfj++++lll+++", "Brora's Aft tank now has 30 t.")
    expect saved("plan.json").ballast.on(:brora) == helpers.water_of([40, 0, 0, 30])
    expect quit(first) == 0

    second = start("")
    press(second, "t", "Alder   [100 ]  0    0    0 ")
    press(second, "", "Brora     40~   0    0   30~")
    press(second, "v", "Trim 0.05 m aft")
    press(second, "v", "Trim 0.59 m aft")
    expect screen(second).contains("30 t pumped in and 60 t out")
  })
}

test "a corrected weight is saved, and can be corrected again once the plan reopens"
    with scenarios {
  scenarios.run(main, autostart: false, () => {
    first = start("")
    press(first, "-", "▶  D  #401 31 t")
    expect quit(first) == 0

    second = start("")
    press(second, "", "▶  D  #401 31 t")
    press(second, "+", "#401 now weighs 32 t.")
    press(second, "+", "Nothing changed.")
    expect saved("plan.json") == Plan.sample()
    press(second, "u", "▶  D  #401 31 t")
    expect quit(second) == 0 and saved("plan.json").quay[0].tonnes == 31
  })
}

test "looking around makes no file, and w does" with scenarios {
  scenarios.run(main, autostart: false, () => {
    program = start("")
    press(program, "]sv", "Arriving at Alder")
    expect read_file("plan.json") is none
    press(program, "w", "Saved in plan.json.")
    expect quit(program) == 0 and saved("plan.json") == Plan.sample()
  })
}

test "a full disk keeps the last plan, and saving goes on when there's room" with scenarios {
  scenarios.run(main, autostart: false, () => {
    program = start("")
    press(program, "\r", "119 of 120")
    main_host().edit_disk(disk => disk.free_bytes = 0)
    press(program, "\r", "NOT SAVED")
    expect saved("plan.json").quay.size == 119

    main_host().edit_disk(disk => disk.free_bytes = 1 << 30)
    press(program, "]", "plan.json saved")
    expect quit(program) == 0 and saved("plan.json").quay.size == 118
  })
}

test "once a key saves the plan on a small terminal, the message no longer says that it isn't saved"
    with scenarios {
  scenarios.run(main, autostart: false, () => {
    program = start("")
    press(program, "-", "#401 now weighs 31 t.")
    contents = read_file("plan.json") else panic("it wasn't saved")
    delete("plan.json")
    press(program, "q", "The file is gone. The plan isn't saved. Q quits without it.")

    program.resize(70, 20)
    press(program, "", "Not saved. Q quits anyway.")
    write_file("plan.json", contents)
    expect not after_pause(program, "j").contains("Not saved")

    program.resize(80, 24)
    press(program, "", "plan.json saved")
    expect message_in(screen(program))
      == ["Next is #401 (31 t for Dunmere). Pick a stack and press Enter, or s for advice.", "", ""]
  })
}

// The warning that another program has changed the file, and Shift-W

test "two copies on one file don't overwrite each other unless they're told to" with scenarios {
  scenarios.run(main, autostart: false, () => {
    (first, second) = (start(""), start(""))
    press(first, "\r", "119 of 120")
    press(second, "\r\r", "NOT SAVED")
    press(second, "q", "Q quits without it")
    expect saved("plan.json").quay.size == 119

    press(second, "W", "Saved in plan.json.")
    press(first, "w", "Another program changed")
    expect quit(first, "Q") == 1 and quit(second) == 0
    expect saved("plan.json").quay.size == 118
  })
}

test "a suggestion doesn't hide that W would now replace another program's plan" with scenarios {
  scenarios.run(main, autostart: false, () => {
    program = start("")
    main_host().edit_disk(disk => disk.free_bytes = 0)
    press(program, "\r", "Press w to try again.")

    // The conflict is first found by the save that's tried again after s.
    main_host().edit_disk(disk => disk.free_bytes = 1 << 30)
    write_file("plan.json", plan_file.encode(Plan.sample()))
    press(program, "s", "Enter puts #402")
    expect screen(program).contains("Another program changed the file.")
    expect quit(program, "Q") == 1 and saved("plan.json") == Plan.sample()
  })
}

test "W asks again if a second copy has saved a plan since the file was found gone" with scenarios {
  set_time_limit(120s)
  scenarios.run(main, autostart: false, () => {
    first = start("")
    press(first, "-", "#401 now weighs 31 t.")
    delete("plan.json")
    press(first, "q", "The file is gone.")
    second = start("")
    press(second, "a", "Placed 120 boxes")
    expect quit(second) == 0

    warned = after_pause(first, "W")
    expect saved("plan.json").quay.is_empty()
    expect warned.contains("The file has changed again.") and warned.contains("NOT SAVED")

    expect after_pause(first, "W").contains("Saved in plan.json.")
    expect saved("plan.json").quay.size == 120 and saved("plan.json").quay[0].tonnes == 31
  })
}

test "no key but W renews the warning, and W writes at once if the file is gone" with scenarios {
  scenarios.run(main, autostart: false, () => {
    program = start("")
    press(program, "-", "#401 now weighs 31 t.")
    write_file("plan.json", "one")
    press(program, "-", "Another program changed the file.")
    write_file("plan.json", "two")
    for key in ["l", "q", "W"] { _ = after_pause(program, key) }
    expect read_file("plan.json") == "two"

    write_file("plan.json", "three")
    expect after_pause(program, "W").contains("The file has changed again.")
    expect read_file("plan.json") == "three"

    delete("plan.json")
    expect after_pause(program, "W").contains("Saved in plan.json.")
    expect saved("plan.json").quay[0].description() == "#401 (30 t for Dunmere)"
  })
}

test "W saves the plan if the file has been put back as this run left it" with scenarios {
  scenarios.run(main, autostart: false, () => {
    program = start("")
    press(program, "-", "#401 now weighs 31 t.")
    contents = read_file("plan.json") else panic("it wasn't saved")
    write_file("plan.json", "one")
    press(program, "-", "Another program changed the file.")

    write_file("plan.json", contents)
    expect after_pause(program, "W").contains("Saved in plan.json.")
    expect saved("plan.json").quay[0].description() == "#401 (30 t for Dunmere)"
    expect quit(program) == 0
  })
}

// Starts a new plan, and has it warn of a file that reads "one".
fn warned_of_one() -> HostProcess {
  program = start("")
  write_file("plan.json", "one")
  press(program, "-", "Another program changed the file.")
  program
}

test "the help doesn't renew the warning that it covers" with scenarios {
  scenarios.run(main, autostart: false, () => {
    program = warned_of_one()
    press(program, "?", "Help")
    write_file("plan.json", "two")
    expect not after_pause(program, "W").contains("Help")
    expect after_pause(program, "W").contains("The file has changed again.")
    expect read_file("plan.json") == "two"
  })
}

test "W says why it can't read the file, and still answers the warning once it can" with scenarios {
  scenarios.run(main, autostart: false, () => {
    program = warned_of_one()
    main_host().edit_disk(disk => disk.denied = ["plan.json"])
    refused = after_pause(program, "W")
    expect refused.contains("The file can't be read.") and refused.contains("access is denied")

    main_host().edit_disk(disk => disk.denied = [])
    expect read_file("plan.json") == "one"
    if each(false, true) { delete("plan.json") }
    expect after_pause(program, "W").contains("Saved in plan.json.")
  })
}

// Keys that are typed before that warning can be read

test "a key that was typed before the warning doesn't answer it" with scenarios {
  scenarios.run(main, autostart: false, () => {
    program = start("")
    write_file("plan.json", "someone else's")
    press(program, each("\rw", "ww", "\r]www", "\rW", "W\r", "wWW"), "Another program changed")
    press(program, "q", "Q quits without it")
    expect read_file("plan.json") == "someone else's"

    press(program, "W", "Saved in plan.json.")
    expect quit(program) == 0 and saved("plan.json").cargo == Plan.sample().cargo
  })
}

test "a w that's pressed out of habit, just after a change, doesn't answer the warning"
    with scenarios {
  scenarios.run(main, autostart: false, () => {
    program = start("")
    write_file("plan.json", "someone else's")
    program.type_text(each("\r", "w"))
    _ = tasks.sleep(150ms)
    press(program, "w]", "Bay 14")
    expect read_file("plan.json") == "someone else's"
  })
}

test "a W that was typed along with q doesn't answer its warning" with scenarios {
  scenarios.run(main, autostart: false, () => {
    program = start("")
    press(program, "\r", "119 of 120")
    write_file("plan.json", "someone else's")
    press(program, "qW]", "Bay 14")
    expect read_file("plan.json") == "someone else's"
  })
}

test "keys that were typed ahead neither answer nor wipe the new warning" with scenarios {
  scenarios.run(main, autostart: false, () => {
    program = warned_of_one()
    write_file("plan.json", "two")
    expect after_pause(program, each("WW", "WlW", "Wq")).contains("The file has changed again.")
    expect read_file("plan.json") == "two"
    expect after_pause(program, "W").contains("Saved in plan.json.")
  })
}

// Quitting

test "q doesn't quit if the file has been deleted, and W writes the plan again" with scenarios {
  set_time_limit(120s)
  scenarios.run(main, autostart: false, () => {
    program = start("")
    press(program, "a", "Placed 120 boxes")
    loaded = saved("plan.json")
    delete("plan.json")
    press(program, "q", "NOT SAVED")
    expect screen(program).contains("The file is gone.")
    expect program.exit_code() is none and read_file("plan.json") is none

    press(program, "W", "Saved in plan.json.")
    expect saved("plan.json") == loaded and loaded.quay.is_empty() and quit(program) == 0
  })
}

test "q doesn't quit if another plan has been copied over the file, and Q leaves that alone"
    with scenarios {
  scenarios.run(main, autostart: false, () => {
    program = start("")
    press(program, "\r", "119 of 120")
    other = plan_file.encode(helpers.trimmed_by_the_stern(20))
    write_file("plan.json", other)
    press(program, "q", "Another program changed the file.")
    press(program, "q]", "Bay 14")
    expect quit(program, "Q") == 1 and read_file("plan.json") == other
  })
}

test "q says that the file can't be read, and saves the plan once it can be" with scenarios {
  scenarios.run(main, autostart: false, () => {
    program = start("")
    press(program, "\r", "119 of 120")
    main_host().edit_disk(disk => disk.denied = ["plan.json"])
    press(program, "q", "The file can't be read.")

    main_host().edit_disk(disk => disk.denied = [])
    press(program, "q", "Saved in plan.json.")
    expect quit(program) == 0 and saved("plan.json").quay.size == 119
  })
}

test "q quits if the file has been replaced by an exact copy, or a new plan was never changed"
    with scenarios {
  scenarios.run(main, autostart: false, () => {
    expect quit(start("")) == 0 and read_file("plan.json") is none

    program = start("")
    press(program, "\r", "119 of 120")
    contents = read_file("plan.json") else panic("it wasn't saved")
    delete("plan.json")
    write_file("plan.json", contents)
    expect quit(program) == 0
  })
}

test "a new plan that was never changed quits, even if another program has made its file"
    with scenarios {
  scenarios.run(main, autostart: false, () => {
    program = start("")
    write_file("plan.json", "someone else's")
    expect quit(program, "]svq") == 0 and read_file("plan.json") == "someone else's"
  })
}

test "a key that's typed after q changes nothing" with scenarios {
  scenarios.run(main, autostart: false, () => {
    expect quit(start(""), "\rq\r") == 0 and saved("plan.json").quay.size == 119
  })
}

test "Q quits without writing, even if a save would now work" with scenarios {
  scenarios.run(main, autostart: false, () => {
    by_hand = "{plan_file.encode(Plan.sample())}\n"
    write_file("plan.json", by_hand)
    program = start("")
    delete("plan.json")
    press(program, "q", "NOT SAVED")
    write_file("plan.json", by_hand)
    expect quit(program, "Q") == 1 and read_file("plan.json") == by_hand
  })
}

// What may become of the file while the program is open.
type Fate = kept | same_bytes | deleted | emptied | other_plan | hand_edited | unreadable

fn meet(fate: Fate, contents: Str) {
  match fate {
    :kept => {}
    :same_bytes => write_file("plan.json", contents)
    :deleted => delete("plan.json")
    :emptied => write_file("plan.json", "")
    :other_plan => write_file("plan.json", plan_file.encode(Plan.sample()))
    :hand_edited => write_file("plan.json", "{contents}\n")
    :unreadable => main_host().edit_disk(disk => disk.denied = ["plan.json"])
  }
}

test "after any keys, at any size, q quits exactly if the file is as this run left it" (
  choices: List<u8>,
  fate: Fate,
  is_shrunk: Bool,
) with scenarios {
  set_time_limit(120s)
  scenarios.run(main, autostart: false, () => {
    // The file is on one line, so it only has this run's layout once it's been saved.
    opened = helpers.plan_with([], [(:alder, 32), (:corran, 18), (:dunmere, 4)])
    write_file("plan.json", plan_file.encode(opened).replace("\n", ""))
    program = start("")

    // The help is left closed, since q would only close it.
    typed = choices.map(choice => working_key(choice)).filter(key => key != "?")
    for key in typed.first_items(8) { program.type_text(key) }

    if is_shrunk { program.resize(60, 10) }
    _ = tasks.sleep(1s)

    meet(fate, read_file("plan.json") else panic("it has a file"))
    found = read_file("plan.json")
    if fate is :kept | :same_bytes {
      expect quit(program) == 0
    } else {
      press(program, "q", if is_shrunk { "Not saved. Q quits anyway." } else { "NOT SAVED" })
      expect quit(program) is none and quit(program, "Q") == 1
    }

    expect read_file("plan.json") == found
  })
}
