// What a whole copy and its report have to be. The program runs none of this.
import ./choice { Candidates }
import ./elements { is_converted, is_cost }
import ./format { header_bytes }
import ./header { Tensor, is_sound, product }
import ./limit { Limit }
import ./magnitude { is_largest }
import ./precision { Precision }
import ./report { Costs, Row }
import ./tally { Tally }

// Whether a file begins with a header that lists these tensors, and that meets the rules.
pub spec fn is_checkpoint(file: [u8], tensors: [Tensor]) -> Bool {
  header_bytes(tensors).is_prefix_of(file)
    and is_sound(tensors, file.size - header_bytes(tensors).size)
}

// Whether `output` is a checkpoint with the tensors of `input` and nothing else, and `rows` tell
// the truth about it. `originals` and `copies` are what their headers list.
pub spec fn is_faithful(
  input: [u8],
  originals: [Tensor],
  output: [u8],
  copies: [Tensor],
  rows: [Row],
) -> Bool {
  (input_start, output_start) = (header_bytes(originals).size, header_bytes(copies).size)
  is_checkpoint(input, originals)
    and is_checkpoint(output, copies)
    and copies.size == originals.size
    and rows.size == originals.size
    and is_packed(copies, output.size - output_start)
    and every i in 0..rows.size {
      is_row_true(
        rows[i],
        originals[i],
        data_of(input, input_start, originals[i]),
        copies[i],
        data_of(output, output_start, copies[i]),
      )
    }
}

pub spec fn is_row_true(
  row: Row,
  original: Tensor,
  input: [u8],
  copied: Tensor,
  output: [u8],
) -> Bool {
  opaque

  count = product(original.shape)
  copied.name == original.name
    and copied.shape == original.shape
    and row.name == original.name
    and row.from == original.precision
    and row.to == copied.precision
    and row.tally.total() == count
    and is_copied(output, row.tally, row.from, row.to, input, count)
}

// Whether the data is in the header's order, with nothing between the tensors or after them.
pub spec fn is_packed(tensors: [Tensor], data_size: Int) -> Bool {
  data_size == end_of(tensors, tensors.size)
    and every i in 0..tensors.size { tensors[i].offset == end_of(tensors, i) }
}

// Where the data of the first `count` tensors ends, if they're in order.
pub spec fn end_of(tensors: [Tensor], count: Int) -> Int {
  last = tensors.get(count - 1) else return 0
  last.offset + last.byte_length
}

// A tensor's bytes in a file whose data begins at `data_start`, as far as the file has them.
pub spec fn data_of(contents: [u8], data_start: Int, tensor: Tensor) -> [u8] {
  start = data_start + tensor.offset
  contents[start.clamp(0, contents.size)..(start + tensor.byte_length).clamp(0, contents.size)]
}

// Whether `output` is the copy of the first `count` elements of `input`, and `tally` is its cost.
pub spec fn is_copied(
  output: [u8],
  tally: Tally,
  from: Precision,
  to: Precision,
  input: [u8],
  count: Int,
) -> Bool {
  if from == to {
    output.size == count * to.width
      and output.is_prefix_of(input)
      and tally.exact == count
      and tally.total() == count
      and tally.largest_error == 0.0
  } else {
    is_converted(output, from, to, input, count) and is_cost(tally, from, to, input, count)
  }
}

// Whether the row is what the tensor would cost in the type that it shows.
pub spec fn is_trial(row: Row, original: Tensor, input: [u8], limits: [Limit]) -> Bool {
  opaque

  count = Int(original.element_count())
  row.name == original.name
    and row.from == original.precision
    and row.tally.total() == count
    and has_its_magnitude(row, input, count, limits)
    and if row.from == row.to {
      row.tally.exact == count and row.tally.largest_error == 0.0
    } else {
      is_cost(row.tally, row.from, row.to, input, count)
    }
}

spec fn has_its_magnitude(row: Row, input: [u8], count: Int, limits: [Limit]) -> Bool {
  if row.from != row.to and any limit in limits { limit.bound is :share_of_magnitude(_) } {
    is_largest(row.magnitude, row.from, input, count)
  } else {
    row.magnitude == 0.0
  }
}

// Whether the row is true of as many of the tensor's first elements as it counts.
pub spec fn is_trial_so_far(row: Row, input: [u8], limits: [Limit]) -> Bool {
  count = row.tally.total()
  has_its_magnitude(row, input, count, limits)
    and if row.from == row.to {
      row.tally.exact == count and row.tally.largest_error == 0.0
    } else {
      is_cost(row.tally, row.from, row.to, input, count)
    }
}

pub spec fn is_within(row: Row, limits: [Limit]) -> Bool {
  every limit in limits { not limit.is_exceeded_by(row.tally, row.magnitude) }
}

pub spec fn are_within(rows: [Row], limits: [Limit]) -> Bool {
  every row in rows { is_within(row, limits) }
}

// Whether the types were tried in order, until one was within the limits or there were no more.
pub spec fn is_search(tried: [Row], types: [Precision], limits: [Limit]) -> Bool {
  0 < tried.size <= types.size
    and (every k in 0..tried.size { tried[k].to == types[k] })
    and (every k in 0..tried.size - 1 { not is_within(tried[k], limits) })
    and (tried.size == types.size or is_within(tried[tried.size - 1], limits))
}

pub spec fn are_trials(tried: [Row], original: Tensor, input: [u8], limits: [Limit]) -> Bool {
  every row in tried { is_trial(row, original, input, limits) }
}

// Whether `input` is a checkpoint with these tensors, each of which has true trials, the last of
// which is its row.
spec fn is_tried(input: [u8], originals: [Tensor], costs: Costs, limits: [Limit]) -> Bool {
  is_checkpoint(input, originals)
    and costs.trials.size == originals.size
    and costs.rows.size == originals.size
    and every i, tried in costs.trials {
      data = data_of(input, header_bytes(originals).size, originals[i])
      are_trials(tried, originals[i], data, limits) and tried.last() == costs.rows[i]
    }
}

// Whether each tensor's row is in the type that the search of its candidates ends with. With no
// limits, that's the first of them.
pub spec fn is_chosen(
  input: [u8],
  originals: [Tensor],
  costs: Costs,
  choose: fn(Tensor) -> Candidates,
  limits: [Limit],
) -> Bool {
  costs.rows.size == originals.size
    and if limits.is_empty() {
      every i in 0..originals.size { costs.rows[i].to == choose(originals[i])[0] }
    } else {
      is_tried(input, originals, costs, limits) and every i in 0..originals.size {
        is_search(costs.trials[i], choose(originals[i]), limits)
      }
    }
}

// So a tensor that hasn't changed costs in the copy what it did in its trial.
pub proof fn trials_agree(a: Row, b: Row, original: Tensor, input: [u8], limits: [Limit]) {
  require is_trial(a, original, input, limits), is_trial(b, original, input, limits), a.to == b.to
  claim a == b

  if a.from != a.to {
    count = Int(original.element_count())
    elements.costs_agree(a.tally, b.tally, a.from, a.to, input, count)
  }
}

// Equal floats needn't be identical, since there are two zeros.
pub proof fn equal_row_is_within(a: Row, b: Row, limits: [Limit]) {
  require a == b, is_within(a, limits)
  claim is_within(b, limits)

  prove every limit in limits { not limit.is_exceeded_by(b.tally, b.magnitude) } by {
    prove identical(a.magnitude, b.magnitude) or (a.magnitude == 0.0 and b.magnitude == 0.0)
    cases identical(a.magnitude, b.magnitude)
  }
}
