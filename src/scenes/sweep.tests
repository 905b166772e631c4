// Runs a command again and again, and disturbs it before each of its file operations in turn.
import sim
import server/scenarios {
  CommandResult, HostProcess, read_file_bytes, run_command, start_command, write_file,
}
import ../main { reporting }
import ./samples { sample }

// A sweep that gets this far would probably never end.
const max_operations = 200

pub type Sweep { command: Text, operation: Int, is_over: Bool = false }

// Calls `step` once for each operation, and once more for a run that ends undisturbed. Each step
// puts the files in place, calls `run_disturbed`, and looks at what that left.
pub fn for_each_operation(command: Str, first: Int = 1, step: fn(edit Sweep)) {
  var sweep = Sweep { command, operation: first }
  while not sweep.is_over {
    expect sweep.operation < max_operations
    step(edit sweep)
    sweep.operation += 1
  }
}

// Runs the command, and pauses it before this step's operation while `disturb` is called. Returns
// how the run ended and what `disturb` returned, which is none if the run ended first.
pub fn Sweep.run_disturbed<T: Owned>(
  edit self,
  disturb: fn(HostProcess) -> T,
) -> (CommandResult, T?) {
  process = start_command(@command)
  (ended, disturbance) = sim.pause_at_file_operation(
    @operation,
    1m,
    () => process.wait_for_exit(2m),
    _ => disturb(process),
  )

  if disturbance is none { @is_over = true }
  exit_code = ended else panic("the run ends")
  (CommandResult { exit_code, stdout: process.stdout(), stderr: process.stderr() }, disturbance)
}

// Makes this step the last.
pub fn Sweep.stop(edit self) { @is_over = true }

// Sweeps a run that saves a copy and a report over earlier ones. Returns each exit code with the
// versions that it left, sorted and without repeats.
pub fn versions_left_by(disturb: fn(HostProcess)) -> List<Text> {
  write_file("in", sample())
  stdout = run_command("in out --to f16").stdout
  new_copy = read_file_bytes("out") else panic("it was saved")
  var versions = List<Text>()
  for_each_operation(reporting, sweep => {
    write_file("in", sample())
    for path in ["out", "cost.txt"] { write_file(path, "earlier") }
    (result, disturbed) = sweep.run_disturbed(disturb)
    if disturbed is none { return }
    (out, cost) = (version_of("out", new_copy), version_of("cost.txt", stdout.bytes))
    _ = versions.push_unique("exit {result.exit_code}: {out} copy, {cost} report")
  })

  versions.sorted()
}

// Says what a file holds, and fails the test if it's neither of the two whole versions.
fn version_of(path: Str, new: [u8]) -> Text {
  contents = read_file_bytes(path) else panic("the file exists")
  if contents == "earlier".bytes { return "earlier" }
  expect contents == new
  "new"
}
