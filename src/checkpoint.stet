// Converts a checkpoint file a run of elements at a time, so that its size doesn't affect memory.
import file_changes
import io
import ./choice { Candidates }
import ./converter { Converter }
import ./destination { Destination }
import ./faithful {
  are_within, data_of, end_of, is_checkpoint, is_chosen, is_faithful, is_packed, is_row_true,
  is_trial, is_within,
}
import ./format { header_bytes }
import ./header { Header, Tensor }
import ./layout
import ./limit { Limit }
import ./precision { Precision }
import ./report { Costs, Report, Row }
import ./source { Source, has_a_read_failed }
import ./stamp { Stamp }
import ./trials { try_tensors }
import ./written { Written }

// A tensor is over a limit in every type that it may have.
pub data NothingFits { costs: Costs }

pub data OutputIsInput {}

// Saves a copy in which each tensor has the first of its candidates that meets the limits, and
// returns what that cost. `started` is the input's stamp from when the run began. If it fails,
// whatever was at `output` is left as it was.
pub fn convert(
  input: Path,
  output: Path,
  choose: fn(Tensor) -> Candidates,
  limits: [Limit],
  started: Stamp?,
) -> Report {
  claim never uses files except [
    files.read,
    Destination.of,
    Destination.fail_if_protected,
    save_unless_changed,
  ]
  claim before io.save_with(path, _, _) { path == output }
  claim before file_changes.save_by_writer(path, _, _) { path == output }
  claim before write_copy(source, _, _, _, _) { source.name == input.display() }

  // Nothing is saved over the copy, and no second one is added to it.
  claim io.save_with.calls.size + file_changes.save_by_writer.calls.size <= 1
  claim write_copy.calls.size <= 1

  // The input is found to be unchanged after it's been read, and after the copy has been synced.
  claim if succeeds {
    after write_copy(source, _, _, _, _) returned _ {
      stamp.fail_if_changed(source, started) returned _
    }
  }

  claim file_changes.Writer.sync returned _ or file_changes.save_by_writer never returned _
  claim after file_changes.Writer.sync(_) returned _ {
    stamp.fail_if_changed(since: started) called
  }

  claim if stamp.fail_if_changed failed _ { fails and file_changes.save_by_writer never returned _ }

  // The report is that of the copy that was saved.
  claim if succeeds {
    (io.save_with returned _ or file_changes.save_by_writer returned _)
      and write_copy never failed
      and last write_copy returned report
      and identical(report, result)
  }

  // No copy is saved with a tensor that's over a limit.
  claim if succeeds { are_within(result.costs.rows, limits) }

  claim if fails NothingFits(unsaved) {
    io.save_with never returned _
      and file_changes.save_by_writer never returned _
      and any write_copy failed NothingFits(found) { identical(found, unsaved) }
  }

  // The library refuses these too, but only says that they're invalid.
  file = io.open(input)
  original = file.stat()
  if original.kind is not :file {
    fail file.error(if original.kind is :folder { :is_folder } else { :not_file })
  }

  replaced = io.stat(output)?.kind
  if replaced is some(:folder) { fail io.error(output, :is_folder) }
  if replaced is some(:file) { Destination.of(output).fail_if_protected() }

  var report: Report? = none
  save_unless_changed(output, file, started, add => {
    // The save now keeps to its folder. Until it began, the path could still be led to the input.
    if io.stat(output) is some(found) and found.is_same_file(original) { fail OutputIsInput {} }

    var written = Written()
    report = write_copy(file, choose, limits, edit written, add)
  })

  report else panic("a save that succeeds has been filled")
}

// Saves like `io.save_with`, but only if `source` still has its stamp at the last moment.
inline fn save_unless_changed<E>(
  path: Path,
  source: io.File,
  since: Stamp?,
  fill: fn(fn([u8]) fails io.Error) fails E | io.Error,
) {
  claim never uses files except [
    files.read,
    fill,
    io.save_with,
    file_changes.save_by_writer,
    file_changes.Writer.add,
    file_changes.Writer.sync,
  ]

  {
    if io.stat(path)?.kind is some(:char_device) {
      // There's no Writer for /dev/null.
      io.save_with(path, fill)
      stamp.fail_if_changed(source, since)
    } else {
      file_changes.save_by_writer(path, writer => {
        fill(piece => writer.add(piece))

        // The save would do this too, but after the check, and it can take longer than converting.
        writer.sync()
        stamp.fail_if_changed(source, since)
      })
    }
  } catch e {
    // A change may be why the checkpoint was refused, or why nothing fits.
    stamp.fail_if_changed(source, since)
    fail e
  }
}

fn write_copy(
  file: io.File,
  choose: fn(Tensor) -> Candidates,
  limits: [Limit],
  edit written: Written,
  add: fn([u8]) fails io.Error,
) -> Report {
  proved require written.bytes.is_empty()
  claim never uses files except [files.read, add]

  // There's a copy exactly if no row is over a limit, even if the input changes.
  claim if succeeds {
    are_within(result.costs.rows, limits) and written.bytes.size == result.copy_size
  }

  claim if fails NothingFits(unsaved) {
    not are_within(unsaved.costs.rows, limits) and written.bytes.is_empty()
  }

  // The copy is faithful, and each tensor has the type that it should.
  claim every contents: List<u8> {
    if succeeds and io.holds(file.name, contents) {
      result.input_size == contents.size and any originals: List<Tensor> {
        (any copies: List<Tensor> {
          is_faithful(contents, originals, written.bytes, copies, result.costs.rows)
        }) and is_chosen(contents, originals, result.costs, choose, limits)
      }
    }
  }

  // If nothing fits, every tensor still has its true trials.
  claim every contents: List<u8> {
    if fails NothingFits(unsaved) and io.holds(file.name, contents) {
      any originals: List<Tensor> {
        is_chosen(contents, originals, unsaved.costs, choose, limits)
      }
    }
  }

  // A good checkpoint is never refused.
  claim every contents: List<u8> {
    every tensors: List<Tensor> {
      if io.holds(file.name, contents) and is_checkpoint(contents, tensors) {
        succeeds or fails NothingFits or has_a_read_failed() or Written.write failed _
      }
    }
  }

  source = Source.of(file)
  input_size = source.file_size()
  var converter = Converter(source, limits)
  if limits.is_empty() {
    targets = source.header.tensors.map(tensor => choose(tensor)[0])
    rows = write_tensors(edit converter, targets, edit written, add)
    return Report { costs: Costs { rows, trials: [] }, input_size, copy_size: written.size }
  }

  trials = try_tensors(edit converter, choose)
  planned = trials.map(tried => tried[tried.size - 1])
  if not planned.all(row => row.meets(limits)) {
    fail NothingFits { costs: Costs { rows: planned, trials } }
  }

  // A write through a memory mapping may move none of the file's times. It mustn't put a tensor
  // over a limit after its trial.
  targets = planned.map(row => row.to)
  rows = write_tensors(edit converter, targets, edit written, add)
  prove every contents: List<u8> {
    every i in 0..rows.size {
      if source.holds(contents) { rows[i] == planned[i] }
    }
  } by {
    tensor = source.header.tensors[i]
    faithful.trials_agree(rows[i], planned[i], tensor, source.data_of(contents, tensor), limits)
  }

  if rows != planned { fail file.error(:changed) }
  prove every i in 0..rows.size { is_within(rows[i], limits) } by {
    faithful.equal_row_is_within(planned[i], rows[i], limits)
  }

  Report { costs: Costs { rows, trials }, input_size, copy_size: written.size }
}

// Writes a header, and each tensor in its target's type.
fn write_tensors(
  edit converter: Converter,
  targets: [Precision],
  edit written: Written,
  add: fn([u8]) fails io.Error,
) -> List<Row> {
  spec source = old converter.source
  spec limits = old converter.limits
  spec originals = source.header.tensors
  require targets.size == converter.source.header.tensors.size
  proved require written.bytes.is_empty()
  claim never uses files except [files.read, add]
  claim if succeeds { result.size == targets.size }
  claim if succeeds {
    every i in 0..targets.size { result[i].to == targets[i] }
  }

  claim every contents: List<u8> {
    if succeeds and source.holds(contents) {
      any copies: List<Tensor> {
        is_faithful(contents, originals, written.bytes, copies, result)
      }
    }
  }

  claim every contents: List<u8> {
    if succeeds and source.holds(contents) {
      every i, tensor in originals {
        is_trial(result[i], tensor, source.data_of(contents, tensor), limits)
      }
    }
  }

  claim every contents: List<u8> {
    if source.holds(contents) { succeeds or has_a_read_failed() or Written.write failed _ }
  }

  copies = retyped(converter.source.header, targets).tensors
  written.write(layout.encode(copies), add)

  spec copy_start = header_bytes(copies).size
  var rows = List<Row>()
  for i, tensor in converter.source.header.tensors {
    // The copy has its header and the earlier tensors, each in the place that the header gives.
    invariant rows.size == i and header_bytes(copies).is_prefix_of(written.bytes)
    invariant written.bytes.size == copy_start + end_of(copies, i)
    invariant every k in 0..i {
      end_of(copies, k + 1) <= end_of(copies, i) and rows[k].to == targets[k]
    }

    invariant every contents: List<u8> {
      if source.holds(contents) {
        every k in 0..i {
          input = source.data_of(contents, originals[k])
          output = data_of(written.bytes, copy_start, copies[k])
          is_row_true(rows[k], originals[k], input, copies[k], output)
            and is_trial(rows[k], originals[k], input, limits)
        }
      }
    }

    spec earlier = written.bytes
    rows.push(converter.write(tensor, targets[i], edit written, add))
    prove tensor.element_count() == header.product(tensor.shape)
    prove written.bytes.size == earlier.size + copies[i].byte_length
    prove data_of(written.bytes, copy_start, copies[i]) == written.bytes[earlier.size..]
    prove every k in 0..i {
      data_of(written.bytes, copy_start, copies[k]) == data_of(earlier, copy_start, copies[k])
    }
  }

  prove every contents: List<u8> {
    if source.holds(contents) {
      is_faithful(contents, originals, written.bytes, copies, rows)
    }
  }

  rows
}

// Returns the header of a copy in which each tensor has its target's type. The data is in the
// header's order, with no gaps.
fn retyped(original: Header, targets: [Precision]) -> Header {
  require targets.size == original.tensors.size
  claim Header.check never failed
  claim result.tensors.size == targets.size and is_packed(result.tensors, result.data_size)
  claim every i in 0..targets.size {
    result.tensors[i].name == original.tensors[i].name
      and result.tensors[i].shape == original.tensors[i].shape
      and result.tensors[i].precision == targets[i]
  }

  var tensors = List<Tensor>(), offset = u64(0)
  for i, tensor in original.tensors {
    invariant tensors.size == i and is_packed(tensors, offset)
    invariant every k in 0..i {
      tensors[k].name == original.tensors[k].name
        and tensors[k].shape == original.tensors[k].shape
        and tensors[k].precision == targets[k]
    }

    invariant header.is_sound(tensors, offset)

    byte_length = tensor.element_count() * u64(targets[i].width)
    tensors.push(Tensor { ..tensor, precision: targets[i], offset, byte_length })
    offset += byte_length
  }

  Header.check(tensors, Int(offset)) catch refusal {
    panic("the copy's header is wrong: {refusal}")
  }
}
