// Converts a tensor a run of elements at a time, so that its size doesn't affect memory.
import io
import ./elements { is_converted, is_cost }
import ./faithful { is_copied, is_trial, is_trial_so_far }
import ./header { Tensor }
import ./limit { Limit, needs_magnitude }
import ./magnitude { is_largest, largest_in_run, largest_of_both }
import ./paired { convert_run, max_count }
import ./precision { Precision }
import ./report { Row }
import ./source { Source, has_a_read_failed }
import ./tally { Tally }
import ./written { Written }

// The limits decide whether a row needs its magnitude. All the tensors share the two buffers, each
// of which has room for one run.
pub type Converter {
  pub readonly source: read Source,
  pub readonly limits: [Limit],
  input: List<u8> = List.filled(4 * max_count, 0),
  output: List<u8> = List.filled(4 * max_count, 0),
}

pub fn Converter.new(source: Source, limits: [Limit]) -> Converter { Converter { source, limits } }

// Returns the row that the tensor would have in this type.
pub fn Converter.measure(edit self, tensor: Tensor, to: Precision) -> Row {
  claim never uses files except [files.read]
  claim if succeeds { result.to == to }
  claim every contents: List<u8> {
    if @source.has_tensor(contents, tensor) {
      if succeeds {
        is_trial(result, tensor, @source.data_of(contents, tensor), @limits)
      } else {
        has_a_read_failed()
      }
    }
  }

  var row = empty_row(tensor, to)

  // Keeping a type costs nothing, whatever the data is.
  if to == tensor.precision { row.tally.exact = Int(tensor.element_count()) }
  while row.tally.total() < tensor.element_count() {
    invariant every contents: List<u8> {
      if @source.has_tensor(contents, tensor) {
        is_trial_so_far(row, @source.data_of(contents, tensor), @limits)
      }
    }

    _ = @convert_next_run(tensor, edit row)
  }

  row
}

// Writes the tensor's data in this type, and returns its row.
pub fn Converter.write(
  edit self,
  tensor: Tensor,
  to: Precision,
  edit written: Written,
  add: fn([u8]) fails io.Error,
) -> Row {
  spec start = old written.bytes.size
  claim never uses files except [files.read, add]
  claim if succeeds {
    is_row_of(result, tensor, to) and result.tally.total() == tensor.element_count()
  }

  claim if succeeds {
    (old written.bytes).is_prefix_of(written.bytes)
      and written.bytes.size == start + tensor.element_count() * to.width
  }

  claim every contents: List<u8> {
    if succeeds and io.holds(@source.file.name, contents) {
      (data, count) = (@source.data_of(contents, tensor), tensor.element_count())
      is_copied(written.bytes[start..], result.tally, tensor.precision, to, data, count)
        and is_trial(result, tensor, data, @limits)
    }
  }

  claim every contents: List<u8> {
    if @source.has_tensor(contents, tensor) {
      succeeds or has_a_read_failed() or Written.write failed _
    }
  }

  var row = empty_row(tensor, to)
  while row.tally.total() < tensor.element_count() {
    // Each element before this run has been counted once, and written once.
    invariant is_row_of(row, tensor, to)
    invariant every contents: List<u8> {
      if io.holds(@source.file.name, contents) {
        data = @source.data_of(contents, tensor)
        is_copied(written.bytes[start..], row.tally, row.from, to, data, row.tally.total())
          and is_trial_so_far(row, data, @limits)
      }
    }

    spec earlier = written.bytes[start..]
    spec first = row.tally.total()
    size = @convert_next_run(tensor, edit row)
    written.write(@output[..size], add)
    prove every contents: List<u8> {
      if io.holds(@source.file.name, contents) {
        data = @source.data_of(contents, tensor)
        is_copied(written.bytes[start..], row.tally, row.from, to, data, row.tally.total())
      }
    } by {
      (data, count) = (@source.data_of(contents, tensor), row.tally.total() - first)
      if row.from != to {
        run = data[first * row.from.width..(first + count) * row.from.width]
        elements.slice_is_a_run(row.from, data, first, count, run)
        elements.runs_join_up(row.from, to, data, first, count, run, earlier, @output[..size])
      }
    }
  }

  row
}

fn empty_row(tensor: Tensor, to: Precision) -> Row {
  Row { name: tensor.name, from: tensor.precision, to, tally: Tally {} }
}

// Whether the row is this tensor's in this type, and counts no more elements than it has.
spec fn is_row_of(row: Row, tensor: Tensor, to: Precision) -> Bool {
  row.name == tensor.name
    and row.from == tensor.precision
    and row.to == to
    and row.tally.total() <= tensor.element_count()
}

// Whether `output` is the copy of `count` of the elements in `data`, from index `first` on.
spec fn is_run_copied(
  output: [u8],
  from: Precision,
  to: Precision,
  data: [u8],
  first: Int,
  count: Int,
) -> Bool {
  run = data.slice(first * from.width, (first + count) * from.width) else return false
  if from == to { output == run } else { is_converted(output, from, to, run, count) }
}

// Adds the next run of elements to the row, and puts them in the row's type at the start of the
// output buffer. Returns how many bytes they take there.
fn Converter.convert_next_run(edit self, tensor: Tensor, edit row: Row) -> Size {
  spec done = old row.tally.total()
  proved require is_row_of(row, tensor, row.to) and row.tally.total() < tensor.element_count()
  claim if succeeds {
    is_row_of(row, tensor, old row.to)
      and done < row.tally.total()
      and result == (row.tally.total() - done) * row.to.width
      and result <= @output.size
  }

  claim every contents: List<u8> {
    data = @source.data_of(contents, tensor)
    if succeeds
        and io.holds(@source.file.name, contents)
        and is_trial_so_far(old row, data, @limits) {
      is_trial_so_far(row, data, @limits)
    }
  }

  claim every contents: List<u8> {
    if succeeds and io.holds(@source.file.name, contents) {
      data = @source.data_of(contents, tensor)
      is_run_copied(@output[..result], row.from, row.to, data, done, row.tally.total() - done)
    }
  }

  claim every contents: List<u8> {
    if @source.has_tensor(contents, tensor) { succeeds or has_a_read_failed() }
  }

  (from, to, first) = (row.from, row.to, row.tally.total())
  count = min(max_count, Int(tensor.element_count()) - first)
  edit output = @output[..count * to.width]

  // A tensor that keeps its type is copied as it is, which also keeps its NaNs' payloads.
  if from == to {
    @source.read_elements(tensor, first, edit output)
    row.tally.exact += count
    return output.size
  }

  edit input = @input[..count * from.width]
  @source.read_elements(tensor, first, edit input)
  cost = convert_run(from, to, count, input, edit output)
  prove every contents: List<u8> {
    data = @source.data_of(contents, tensor)
    if io.holds(@source.file.name, contents) and is_cost(row.tally, from, to, data, first) {
      is_cost(row.tally.plus(cost), from, to, data, first + count)
    }
  } by {
    data = @source.data_of(contents, tensor)
    elements.slice_is_a_run(from, data, first, count, input)
    elements.costs_add_up(
      from,
      to,
      data,
      first,
      count,
      input,
      row.tally,
      cost,
      row.tally.plus(cost),
    )
  }

  row.tally = row.tally.plus(cost)
  if needs_magnitude(@limits) {
    largest = largest_in_run(from, count, input)
    prove every contents: List<u8> {
      data = @source.data_of(contents, tensor)
      if io.holds(@source.file.name, contents) and is_largest(row.magnitude, from, data, first) {
        is_largest(max(row.magnitude, largest), from, data, first + count)
      }
    } by {
      data = @source.data_of(contents, tensor)
      largest_of_both(from, data, first, count, input, row.magnitude, largest)
    }

    row.magnitude = max(row.magnitude, largest)
  }

  output.size
}
