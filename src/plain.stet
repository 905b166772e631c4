// Converts a run of elements one at a time.
import ./elements { category_at, element, error_at, is_converted, is_cost }
import ./outcome
import ./precision { Precision, convert }
import ./tally { Category, Tally, classify, error_of }

// Fills `output` with the `count` elements of `input`, and returns what that cost.
pub fn convert_each(
  from: Precision,
  to: Precision,
  count: Size,
  input: [u8],
  edit output: [u8],
) -> Tally {
  require input.size == count * from.width, output.size == count * to.width

  claim is_converted(output, from, to, input, count)
  claim result.total() == count
  claim is_cost(result, from, to, input, count)

  var tally = Tally {}
  for i in 0..count {
    invariant every k in 0..i { to.load(output, k) == convert(from, to, from.load(input, k)) }
    invariant every category: Category {
      tally.count(category)
        == range_list(0, i).count(k => category_at(from, to, input, k) == category)
    }

    invariant every k in 0..i { error_at(from, to, input, k) <= tally.largest_error }
    invariant tally.largest_error == 0.0
      or any k in 0..i { error_at(from, to, input, k) == tally.largest_error }

    before = from.decode(from.load(input, i))
    bits = to.encode(before)
    spec earlier = output
    to.store(edit output, i, bits)

    // A store can be read back. Without this step and the next, the proof takes a long search.
    prove to.load(output, i) == bits by { cases to }

    // It leaves the earlier elements alone.
    prove every k in 0..i { to.load(output, k) == to.load(earlier, k) } by { cases to }

    after = to.decode(bits)
    proof elements.load_is_little_endian(from, input, i)
    proof outcome.classify_is_right(from, to, from.load(input, i))
    proof outcome.error_of_is_right(from, to, from.load(input, i))
    tally.record(classify(from, to, before, after), error_of(before, after))
  }

  // What was loaded and stored are the little-endian elements that the claims are about.
  prove every i in 0..count {
    element(to, output, i) == convert(from, to, element(from, input, i))
  } by {
    elements.load_is_little_endian(from, input, i)
    elements.load_is_little_endian(to, output, i)
  }

  tally
}
