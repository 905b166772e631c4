// Makes the bytes of a checkpoint's copy, and its report.
import io
import ./choice { Candidates }
import ./converter { Converter }
import ./faithful {
  are_within, data_of, end_of, is_checkpoint, is_chosen, is_faithful, is_packed, is_row_true,
  is_trial, is_within,
}
import ./format { header_bytes }
import ./header { Header, Tensor }
import ./layout
import ./limit { Limit }
import ./precision { Precision }
import ./report { Costs, Report, Row }
import ./source { Source, has_a_read_failed }
import ./trials { try_tensors }
import ./written { Written }

// A tensor is over a limit in every type that it may have.
pub data NothingFits { costs: Costs }

// Passes `add` a copy of the file, in which each tensor has the first of its candidates that meets
// the limits. If a tensor has none, this fails with `NothingFits` before it has written anything.
pub fn write_copy(
  file: io.File,
  choose: fn(Tensor) -> Candidates,
  limits: [Limit],
  edit written: Written,
  add: fn([u8]) fails io.Error,
) -> Report {
  proved require written.bytes.is_empty()
  claim never uses files except [files.read, add]

  // There's a copy exactly if no row is over a limit, even if the input changes.
  claim if succeeds {
    are_within(result.costs.rows, limits) and written.bytes.size == result.copy_size
  }

  claim if fails NothingFits(unsaved) {
    not are_within(unsaved.costs.rows, limits) and written.bytes.is_empty()
  }

  // The copy is faithful, and each tensor has the type that it should.
  claim every contents: List<u8> {
    if succeeds and io.holds(file.name, contents) {
      result.input_size == contents.size and any originals: List<Tensor> {
        (any copies: List<Tensor> {
          is_faithful(contents, originals, written.bytes, copies, result.costs.rows)
        }) and is_chosen(contents, originals, result.costs, choose, limits)
      }
    }
  }

  // If nothing fits, every tensor still has its true trials.
  claim every contents: List<u8> {
    if fails NothingFits(unsaved) and io.holds(file.name, contents) {
      any originals: List<Tensor> {
        is_chosen(contents, originals, unsaved.costs, choose, limits)
      }
    }
  }

  // A good checkpoint is never refused.
  claim every contents: List<u8> {
    every tensors: List<Tensor> {
      if io.holds(file.name, contents) and is_checkpoint(contents, tensors) {
        succeeds or fails NothingFits or has_a_read_failed() or Written.write failed _
      }
    }
  }

  source = Source.of(file)
  input_size = source.file_size()
  var converter = Converter(source, limits)
  if limits.is_empty() {
    targets = source.header.tensors.map(tensor => choose(tensor)[0])
    rows = write_tensors(edit converter, targets, edit written, add)
    return Report { costs: Costs { rows, trials: [] }, input_size, copy_size: written.size }
  }

  trials = try_tensors(edit converter, choose)
  planned = trials.map(tried => tried[tried.size - 1])
  if not planned.all(row => row.meets(limits)) {
    fail NothingFits { costs: Costs { rows: planned, trials } }
  }

  // A write through a memory mapping may move none of the file's times. It mustn't put a tensor
  // over a limit after its trial.
  targets = planned.map(row => row.to)
  rows = write_tensors(edit converter, targets, edit written, add)
  prove every contents: List<u8> {
    every i in 0..rows.size {
      if source.holds(contents) { rows[i] == planned[i] }
    }
  } by {
    tensor = source.header.tensors[i]
    faithful.trials_agree(rows[i], planned[i], tensor, source.data_of(contents, tensor), limits)
  }

  if rows != planned { fail file.error(:changed) }
  prove every i in 0..rows.size { is_within(rows[i], limits) } by {
    faithful.equal_row_is_within(planned[i], rows[i], limits)
  }

  Report { costs: Costs { rows, trials }, input_size, copy_size: written.size }
}

// Writes a header, and each tensor in its target's type.
fn write_tensors(
  edit converter: Converter,
  targets: [Precision],
  edit written: Written,
  add: fn([u8]) fails io.Error,
) -> List<Row> {
  spec source = old converter.source
  spec limits = old converter.limits
  spec originals = source.header.tensors
  require targets.size == converter.source.header.tensors.size
  proved require written.bytes.is_empty()
  claim never uses files except [files.read, add]
  claim if succeeds { result.size == targets.size }
  claim if succeeds {
    every i in 0..targets.size { result[i].to == targets[i] }
  }

  claim every contents: List<u8> {
    if succeeds and source.holds(contents) {
      any copies: List<Tensor> {
        is_faithful(contents, originals, written.bytes, copies, result)
      }
    }
  }

  claim every contents: List<u8> {
    if succeeds and source.holds(contents) {
      every i, tensor in originals {
        is_trial(result[i], tensor, source.data_of(contents, tensor), limits)
      }
    }
  }

  claim every contents: List<u8> {
    if source.holds(contents) { succeeds or has_a_read_failed() or Written.write failed _ }
  }

  copies = retyped(converter.source.header, targets).tensors
  written.write(layout.encode(copies), add)

  spec copy_start = header_bytes(copies).size
  var rows = List<Row>()
  for i, tensor in converter.source.header.tensors {
    // The copy has its header and the earlier tensors, each in the place that the header gives.
    invariant rows.size == i and header_bytes(copies).is_prefix_of(written.bytes)
    invariant written.bytes.size == copy_start + end_of(copies, i)
    invariant every k in 0..i {
      end_of(copies, k + 1) <= end_of(copies, i) and rows[k].to == targets[k]
    }

    invariant every contents: List<u8> {
      if source.holds(contents) {
        every k in 0..i {
          input = source.data_of(contents, originals[k])
          output = data_of(written.bytes, copy_start, copies[k])
          is_row_true(rows[k], originals[k], input, copies[k], output)
            and is_trial(rows[k], originals[k], input, limits)
        }
      }
    }

    spec earlier = written.bytes
    rows.push(converter.write(tensor, targets[i], edit written, add))
    prove tensor.element_count() == header.product(tensor.shape)
    prove written.bytes.size == earlier.size + copies[i].byte_length
    prove data_of(written.bytes, copy_start, copies[i]) == written.bytes[earlier.size..]
    prove every k in 0..i {
      data_of(written.bytes, copy_start, copies[k]) == data_of(earlier, copy_start, copies[k])
    }
  }

  prove every contents: List<u8> {
    if source.holds(contents) {
      is_faithful(contents, originals, written.bytes, copies, rows)
    }
  }

  rows
}

// Returns the header of a copy in which each tensor has its target's type. The data is in the
// header's order, with no gaps.
fn retyped(original: Header, targets: [Precision]) -> Header {
  require targets.size == original.tensors.size
  claim Header.check never failed
  claim result.tensors.size == targets.size and is_packed(result.tensors, result.data_size)
  claim every i in 0..targets.size {
    result.tensors[i].name == original.tensors[i].name
      and result.tensors[i].shape == original.tensors[i].shape
      and result.tensors[i].precision == targets[i]
  }

  var tensors = List<Tensor>(), offset = u64(0)
  for i, tensor in original.tensors {
    invariant tensors.size == i and is_packed(tensors, offset)
    invariant every k in 0..i {
      tensors[k].name == original.tensors[k].name
        and tensors[k].shape == original.tensors[k].shape
        and tensors[k].precision == targets[k]
    }

    invariant header.is_sound(tensors, offset)

    byte_length = tensor.element_count() * u64(targets[i].width)
    tensors.push(Tensor { ..tensor, precision: targets[i], offset, byte_length })
    offset += byte_length
  }

  Header.check(tensors, Int(offset)) catch refusal {
    panic("the copy's header is wrong: {refusal}")
  }
}
