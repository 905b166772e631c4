// Saves the report in a file of its own, which is neither the original nor the copy.
import file_details
import io
import unix { Metadata }
import ./destination { Destination }
import ./lookup { if_reachable }
import ./unfinished

// The report's file is one of the checkpoints.
pub table Clash | checkpoint: Str {
  input         | "the original"
  output        | "the copy"
}

type Abandoned {}

// A file that has passed its check. /dev/null has no destination. `original` identifies the input,
// whatever that comes to be called, and `of_copy` is where the copy will go.
pub type ReportFile { destination: Destination?, original: Metadata?, of_copy: Destination? }

// Fails if the report couldn't be saved at `path`. It leaves every file as it was.
pub fn check(path: Path, input: Path, output: Path) -> ReportFile {
  claim never uses files except [files.read, Destination.fail_if_protected, io.save_with]
  claim io.save_with never returned _
  claim if succeeds and result.destination is some(found) {
    any Destination.of(given) returned opened { given == path and identical(opened, found) }
  }

  // Only something that isn't a file is left with nowhere to save.
  claim if succeeds and result.destination is none {
    any file_details.metadata(given, _) returned found {
      given == path and found is some(device) and device.kind is not :file
    }
  }

  claim if succeeds {
    any file_details.metadata(given, _) returned found {
      given == input and found == result.original
    }
  }

  claim before io.save_with(_, _, _) { unfinished.refuse_as_output(path) returned _ }

  unfinished.refuse_as_output(path)
  (existing, original) =
    (file_details.metadata(path, follow: true), file_details.metadata(input, follow: true))
  refuse_checkpoints(existing, original, output)

  // The library refuses this too, but may only say that it's invalid.
  if existing?.kind is some(:folder) { fail io.error(path, :is_folder) }
  destination = if existing?.kind is none | some(:file) { some(Destination.of(path)) } else { none }

  if destination is some(found) { found.fail_if_protected() }
  begin_and_abandon(path)

  of_copy = if_reachable(() => some(Destination.of(output)))
  if destination is some(a) and of_copy is some(b) and a.is_same(b) { fail Clash.output }
  ReportFile { destination, original, of_copy }
}

// Only beginning a save shows that the folder and the file may be written. It refuses every pipe
// and device but /dev/null.
fn begin_and_abandon(path: Path) {
  claim io.save_with never returned _

  io.save_with(path, _ => { fail Abandoned {} }) catch Abandoned(_) {}
}

// Replaces the file with the whole report, or else leaves it as it was. Call it once the copy is
// saved. Ctrl-C doesn't stop it, since that would leave the new copy with the earlier report.
pub fn save(file: ReportFile, output: Path, text: Str) {
  claim never uses files except [files.read, Destination.save]
  claim if succeeds { file.destination is none or Destination.save returned _ }

  // It's only ever saved where it was checked.
  claim before Destination.save(target, data) {
    file.destination is some(checked) and identical(target, checked) and data == text.bytes
  }

  // My original is never changed.
  claim before Destination.save(_, _) {
    last Destination.metadata returned existing and not are_one_file(existing, file.original)
  }

  destination = file.destination else return
  as_cleanup(() => {
    // A checkpoint may have been moved here since `check`, or the disk may ignore the case of the
    // copy's name.
    (copied, existing) = (file.of_copy?.metadata(), destination.metadata())
    refuse_checkpoints(existing, file.original, output)

    // The output's path may no longer lead to the copy.
    if are_one_file(existing, copied) { fail Clash.output }
    destination.save(text)
  })
}

// Fails if the file that a save would replace is a checkpoint. /dev/null is never replaced.
fn refuse_checkpoints(existing: Metadata?, original: Metadata?, output: Path) {
  if are_one_file(existing, original) { fail Clash.input }
  copied = if_reachable(() => file_details.metadata(output, follow: true))
  if existing?.kind is some(:file) and are_one_file(existing, copied) { fail Clash.output }
}

fn are_one_file(first: Metadata?, second: Metadata?) -> Bool {
  first is some(a) and second is some(b) and a.is_same_file(b)
}
