// Types into the built program, PROGRAM, on a terminal of its own, and checks what it draws.
import exec
import file_details
import io
import net
import settings
import tasks
import extra/tui

// Plays the program's output on `screen`, which is a terminal emulator, until that shows `text`.
fn wait_for(terminal: net.Conn, edit screen: tui.Pane, text: Str) {
  while not screen.frame(0).text().contains(text) {
    output = tasks.limit_waits(30s, () => terminal.next()) catch _ { none }
    _ = screen.push(output else panic("it didn't show {text}, but {screen.frame(0).text()}"))
  }
}

// Starts the program on plan.json, and calls `meddle` once that's open. Then it types each step's
// keys and waits for its text, and returns the exit code that `last_key` gives.
fn play_after(meddle: fn() fails io.Error, steps: [(Str, Str)], last_key: Str) -> Int {
  program = settings.program("PROGRAM") else panic("PROGRAM isn't set")
  options = exec.Start {
    input: :terminal,
    output: :terminal,
    rows: 24,
    columns: 80,
    input_permit: exec.any_input(),
  }

  :started(child) = exec.start(program, options) else panic("it didn't start")
  terminal = Exec.stream(child, :input) else panic("it has no terminal")
  var screen = tui.Pane.new(80, 24, 0)
  wait_for(terminal, edit screen, "FOR PRACTICE ONLY")
  meddle()
  for (keys, expected) in steps {
    terminal.add(keys.bytes)
    wait_for(terminal, edit screen, expected)
  }

  terminal.add(last_key.bytes)

  // Read to the end, since it can't end while the terminal's buffer is full.
  while tasks.limit_waits(10s, () => terminal.next()) is not none {}
  :exited(code) = exec.wait_for_end(child) else panic("it didn't exit")
  code
}

fn play(steps: [(Str, Str)]) {
  if play_after(() => {}, steps, "q") != 0 { panic("it didn't end cleanly") }
}

fn put_pipe_in_place_of_plan() {
  io.remove("plan.json")
  file_details.make_pipe("plan.json", 0o600)
}

// Returns a plan with as many containers as there are numbers, light enough to fill the ship.
fn largest_plan() -> Text {
  var entries = List<Text>()
  for number in 1..=999 {
    destination = ["alder", "brora", "corran", "dunmere"][number % 4]
    entries.push(
      "\{\"number\":{number},\"destination\":\"{destination}\",\"tonnes\":{4 + number % 5}}"
    )
  }

  "\{\"containers\":[{entries.join(",")}]}"
}

fn main() {
  play([("]", "Bay 14"), ("s", "Enter puts #401"), ("\r", "119 of 120"), ("a", "Placed 119 boxes")])
  play([("", "All aboard."), ("v", "30 boxes to discharge"), ("vvvvvvv", "0 extra lifts in all")])

  io.save("plan.json", largest_plan())
  play([("s", "Stack 8 of"), ("+", "Stack 9 of"), ("n", "Next is"), ("p-", "now weighs 8 t")])
  play([("a", "Placed 164 boxes"), ("s", "The ship is full.")])
  play([("", "835 of 999 on the quay"), ("tf", "now has 100 t"), ("a", "Each leg has the least")])

  code = play_after(put_pipe_in_place_of_plan, [("q", "The file can't be read.")], "Q")
  if code != 1 { panic("it exited with {code}, though the plan wasn't saved") }
}
