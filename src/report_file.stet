// Saves the report in a file of its own, which is neither the original nor the copy.
import file_details
import io
import ./unfinished

// The report's file is one of the checkpoints.
pub table Clash | checkpoint: Str {
  input         | "the original"
  output        | "the copy"
}

type Abandoned {}

// Fails if the report couldn't be saved at `path`. It leaves every file as it was.
pub fn check(path: Path, input: Path, output: Path) {
  claim never uses files except [files.read, io.save_with]
  claim io.save_with never returned _

  unfinished.refuse_as_output(path)
  refuse_checkpoints(path, input, output)

  // The library refuses this too, but may only say that it's invalid.
  if io.stat(path)?.kind is some(:folder) { fail io.error(path, :is_folder) }

  // Only beginning a save shows that the folder exists, and that it and the file may be written.
  io.save_with(path, _ => { fail Abandoned {} }) catch Abandoned(_) {}
  if io.stat(path) is none and have_one_destination(path, output) { fail Clash.output }
}

// Replaces the file with the whole report, or else leaves it as it was. Call it once the copy is
// saved. Ctrl-C doesn't stop it, since that would leave the new copy with the earlier report.
pub fn save(path: Path, input: Path, output: Path, text: Str) {
  claim never uses files except [files.read, io.save]
  claim if succeeds { io.save returned _ }
  claim before io.save(target, data, _) { target == path and data == text.bytes }

  // My original is never changed.
  claim before io.save(target, _, _) { io.is_same_file(target, input) returned false }

  as_cleanup(() => {
    // A link may have been made since `check`, or the disk may ignore the case of the copy's name.
    refuse_checkpoints(path, input, output)
    io.save(path, text)
  })
}

// Fails if a save at `path` would replace a checkpoint that exists. /dev/null is never replaced.
fn refuse_checkpoints(path: Path, input: Path, output: Path) {
  if io.is_same_file(path, input) { fail Clash.input }
  if io.is_same_file(path, output) and io.stat(path)?.kind is some(:file) { fail Clash.output }
}

// Whether saves at both paths would create the same file. A save follows a link that leads nowhere
// yet, which `is_within` doesn't.
fn have_one_destination(first: Path, second: Path) -> Bool {
  (a, b) = (file_details.resolve_link(first), file_details.resolve_link(second))
  io.is_within(a, b) and io.is_within(b, a)
}
