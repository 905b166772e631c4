// The checks that protect the user's files. A run makes them at these moments, in this order:
//
//   1. `check_paths`            before any file is touched
//   2. `check_report`           with --report, before the input is opened
//   3. `check_checkpoints`      once the input is open, before the copy's save begins
//   4. `refuse_original`        once that save has begun, before the input is read
//   5. `stamp.fail_if_changed`  once the copy is synced, before it takes its name
//   6. `recheck_report`         with --report, once the copy is saved
//
// The first check that fails decides the message, so the order is part of the program's behavior,
// both between these functions and inside each. The exception is 5, which is also made after the
// copy's save has failed, and then takes that failure's place, since a change may have caused it.
//
// The repeats are deliberate. The first three refuse a bad command before the work is done. But
// another program can then move a file or switch a link, so 4 asks again what 1 did, and 6 what 2
// did, when the save can no longer be led anywhere else.
import file_details
import io
import system { FileKind }
import unix { Metadata }
import ./destination { Destination }
import ./lookup { are_one_file, file_at, if_reachable }
import ./stamp { Stamp }
import ./unfinished

pub data OutputIsInput {}

// The report's file is one of the checkpoints.
pub table Clash | checkpoint: Str {
  input         | "the original"
  output        | "the copy"
}

// Where the report will be saved, and the two files that it mustn't replace.
pub type ReportPlace {
  pub readonly destination: Destination?,  // /dev/null has none.
  pub readonly original: Metadata?,        // This identifies the input, even after it's renamed.
  output: Output,
}

// The copy is only made later, so it's looked for in two places: where its path leads by then, and
// in the folder that its path led to at first. Either may have been switched or moved in between.
type Output { path: Path, destination: Destination? }

type Abandoned {}

// Moment 1. Returns the input's stamp, which is taken first so that no later change is missed.
pub fn check_paths(input: Path, output: Path) -> Stamp? {
  claim never uses files except [files.read]
  claim if succeeds { are_names_safe(input, output) and are_apart(input, output) }
  claim if succeeds {
    last stamp.of(watched) returned taken and watched == input and taken == result
  }

  started = stamp.of(input)

  // Beginning either save clears a leftover away, so the names have to be checked before both.
  unfinished.refuse_as_input(input)
  unfinished.refuse_as_output(output)

  // A missing input is reported when it's opened.
  if file_at(input) is some(original) { refuse_original(output, original) }
  started
}

pub spec fn are_names_safe(input: Path, output: Path) -> Bool {
  unfinished.refuse_as_input(input) returned _ and unfinished.refuse_as_output(output) returned _
}

// Whether the paths have been followed, and found not to lead to one file.
pub spec fn are_apart(input: Path, output: Path) -> Bool {
  file_details.metadata(input, true) returned none
    or any file_details.metadata(path, follow) returned some(original) {
      path == input and follow and is_apart_from(output, original)
    }
}

spec fn is_apart_from(output: Path, original: Metadata) -> Bool {
  any file_details.metadata(path, follow) returned found {
    path == output and follow and not (found is some(existing) and existing.is_same_file(original))
  }
}

// Moment 2. Fails if the report couldn't be saved at `path`. The file there stays as it was, but
// whatever a killed save of it left behind is cleared away.
pub fn check_report(path: Path, input: Path, output: Path) -> ReportPlace {
  claim never uses files except [files.read, Destination.fail_if_protected, io.save_with]
  claim io.save_with never returned _
  claim if succeeds and result.destination is some(found) {
    any Destination.of(given) returned opened { given == path and identical(opened, found) }
  }

  // Only something that isn't a file is left with nowhere to save.
  claim if succeeds and result.destination is none {
    any file_details.metadata(given, _) returned found {
      given == path and found is some(device) and device.kind is not :file
    }
  }

  claim if succeeds {
    any file_details.metadata(given, _) returned found {
      given == input and found == result.original
    }
  }

  claim before io.save_with(_, _, _) { unfinished.refuse_as_output(path) returned _ }

  unfinished.refuse_as_output(path)
  (existing, original) = (file_at(path), file_at(input))
  refuse_checkpoints(existing, original, output)

  // A file that doesn't exist yet needs its folder held open too.
  destination = check_replaceable(path, existing?.kind else :file)
  begin_and_abandon(path)

  // A copy that doesn't exist yet can only be known by its place. A bad output is left for the
  // copy's own checks, so that it gets the same message as without --report.
  of_copy = if_reachable(() => some(Destination.of(output)))
  if destination is some(a) and of_copy is some(b) and a.is_same_place(b) { fail Clash.output }
  ReportPlace { destination, original, output: Output { path: output, destination: of_copy } }
}

// Moment 3. Returns what identifies the input that's open.
pub fn check_checkpoints(input: io.File, output: Path) -> Metadata {
  claim never uses files except [files.read, Destination.of, Destination.fail_if_protected]

  // The library would refuse these too, but only say that they're invalid.
  original = file_details.metadata_of(input)
  if original.kind is :folder { fail input.error(:is_folder) }
  if original.kind is not :file { fail input.error(:not_file) }

  // If there's nothing to replace, the save that's about to begin says what's wrong with the path.
  if file_at(output) is some(existing) { _ = check_replaceable(output, existing.kind) }
  original
}

// Moments 1 and 4. Once the copy's save has begun, it keeps to its folder. Until then, the output's
// path can still be led to the input.
pub fn refuse_original(output: Path, original: Metadata) {
  if are_one_file(file_at(output), original) { fail OutputIsInput {} }
}

// Moment 6. A checkpoint may have been moved to the report's name since `check_report`, or the disk
// may ignore case, so that the two names only turn out to be one now that the copy exists.
pub fn recheck_report(place: ReportPlace) {
  (copied, existing) = (place.output.destination?.metadata(), place.destination?.metadata())
  refuse_checkpoints(existing, place.original, place.output.path)
  if are_one_file(existing, copied) { fail Clash.output }
}

// Fails if the file that the report would replace is a checkpoint.
fn refuse_checkpoints(existing: Metadata?, original: Metadata?, output: Path) {
  if are_one_file(existing, original) { fail Clash.input }

  // Both may go to /dev/null, which is never replaced.
  copied = if_reachable(() => file_at(output))
  if existing?.kind is some(:file) and are_one_file(existing, copied) { fail Clash.output }
}

// Refuses a folder, which a save may only call invalid, and a colleague's file, which a save only
// finds at its last step. Returns where a file would be saved, or none for a device or a pipe.
fn check_replaceable(path: Path, kind: FileKind) -> Destination? {
  if kind is :folder { fail io.error(path, :is_folder) }
  if kind is not :file { return none }

  destination = Destination.of(path)
  destination.fail_if_protected()
  destination
}

// Only beginning a save shows that the folder and the file may be written. It refuses every pipe
// and device but /dev/null.
fn begin_and_abandon(path: Path) {
  claim io.save_with never returned _

  io.save_with(path, _ => { fail Abandoned {} }) catch Abandoned(_) {}
}
