// Saves the copy, whole or not at all.
import file_changes
import io
import ./checkpoint { NothingFits, write_copy }
import ./choice { Candidates }
import ./faithful { are_within }
import ./header { Tensor }
import ./limit { Limit }
import ./report { Report }
import ./safety
import ./stamp { Stamp }
import ./written { Written }

// Saves a copy in which each tensor has the first of its candidates that meets the limits, and
// returns what that cost. `started` is the input's stamp from when the run began.
//
// A failure leaves `output` as it was, unless the disk fails in the last two steps, which give the
// copy its name and sync the folder. The whole new copy may then be in place.
pub fn convert(
  input: Path,
  output: Path,
  choose: fn(Tensor) -> Candidates,
  limits: [Limit],
  started: Stamp?,
) -> Report {
  claim never uses files except [files.read, safety.check_checkpoints, save_unless_changed]

  // One copy of the input is written, and it's saved once, at the output.
  claim before write_copy(source, _, _, _, _) { source.name == input.display() }
  claim before save_unless_changed(path, _, since, _) { path == output and since == started }
  claim write_copy.calls.size <= 1 and save_unless_changed.calls.size <= 1
  claim if save_unless_changed failed _ { fails }

  // The input is found to be unchanged after it's been read.
  claim if succeeds {
    after write_copy(source, _, _, _, _) returned _ {
      stamp.fail_if_changed(source, started) returned _
    }
  }

  // The report is that of the copy that was saved, which has no tensor that's over a limit.
  claim if succeeds { is_saved() and write_copy never failed }
  claim if succeeds {
    last write_copy returned report and identical(report, result)
  }

  claim if succeeds { are_within(result.costs.rows, limits) }
  claim if fails NothingFits(unsaved) {
    not is_saved() and any write_copy failed NothingFits(found) { identical(found, unsaved) }
  }

  file = io.open(input)
  original = safety.check_checkpoints(file, output)
  var report: Report? = none
  save_unless_changed(output, file, started, add => {
    safety.refuse_original(output, original)
    var written = Written()
    report = write_copy(file, choose, limits, edit written, add)
  })

  report else panic("a save that succeeds has been filled")
}

// There are two ways to save, since /dev/null needs its own.
spec fn is_saved() -> Bool {
  io.save_with returned _ or file_changes.save_by_writer returned _
}

// Saves like `io.save_with`, but only if `source` still has its stamp at the last moment.
inline fn save_unless_changed<E>(
  path: Path,
  source: io.File,
  since: Stamp?,
  fill: fn(fn([u8]) fails io.Error) fails E | io.Error,
) {
  claim never uses files except [
    files.read,
    fill,
    io.save_with,
    file_changes.save_by_writer,
    file_changes.Writer.add,
    file_changes.Writer.sync,
  ]

  // It makes one save, and that's at `path`.
  claim before io.save_with(saved, _, _) { saved == path }
  claim before file_changes.save_by_writer(saved, _, _) { saved == path }
  claim io.save_with.calls.size + file_changes.save_by_writer.calls.size <= 1
  claim if succeeds { is_saved() }

  // A file only takes its name if the source is found to be unchanged after it's been synced.
  claim file_changes.Writer.sync returned _ or file_changes.save_by_writer never returned _
  claim after file_changes.Writer.sync(_) returned _ { stamp.fail_if_changed(since: since) called }
  claim if stamp.fail_if_changed failed _ { fails and file_changes.save_by_writer never returned _ }

  {
    if io.stat(path)?.kind is some(:char_device) {
      // There's no Writer for /dev/null.
      io.save_with(path, fill)
      stamp.fail_if_changed(source, since)
    } else {
      file_changes.save_by_writer(path, writer => {
        fill(piece => writer.add(piece))

        // The save would do this too, but after the check, and it can take longer than converting.
        writer.sync()
        stamp.fail_if_changed(source, since)
      })
    }
  } catch e {
    // A change may be why the checkpoint was refused, or why nothing fits.
    stamp.fail_if_changed(source, since)
    fail e
  }
}
