// What a tensor's data, or a run of it, has to become, and what the report has to say about that.
// The program runs none of this.
import ./outcome { category_of, distance }
import ./precision { Precision, convert }
import ./tally { Category, Tally }

// The bits of the element at this index, whose bytes are little-endian.
pub spec fn element(precision: Precision, data: [u8], index: Int) -> u32 {
  opaque

  claim precision.width == 4 or result <= 0xffff

  if precision is :f32 {
    u32(pair_at(data, 4 * index) + 0x1_0000 * pair_at(data, 4 * index + 2))
  } else {
    u32(pair_at(data, 2 * index))
  }
}

spec fn pair_at(data: [u8], at: Int) -> Int {
  if 0 <= at < data.size - 1 { data[at] + 0x100 * data[at + 1] } else { 0 }
}

// Whether `output` is the first `count` elements of `input` in their new type, and nothing more.
pub spec fn is_converted(
  output: [u8],
  from: Precision,
  to: Precision,
  input: [u8],
  count: Int,
) -> Bool {
  opaque

  output.size == count * to.width and every i in 0..count {
    element(to, output, i) == convert(from, to, element(from, input, i))
  }
}

pub spec fn category_at(from: Precision, to: Precision, input: [u8], index: Int) -> Category {
  bits = element(from, input, index)
  category_of(from, to, bits, convert(from, to, bits))
}

pub spec fn error_at(from: Precision, to: Precision, input: [u8], index: Int) -> F32 {
  bits = element(from, input, index)
  distance(from, to, bits, convert(from, to, bits))
}

// Whether this is what it costs to convert the first `count` elements of `input`.
pub spec fn is_cost(tally: Tally, from: Precision, to: Precision, input: [u8], count: Int) -> Bool {
  opaque

  // Each element is counted once, in its own category.
  (every category: Category {
    tally.count(category)
      == range_list(0, count).count(i => category_at(from, to, input, i) == category)
  })
    // No element moved further than the largest error, and one moved that far.
    and (every i in 0..count { error_at(from, to, input, i) <= tally.largest_error })
    and (tally.largest_error == 0.0
      or any i in 0..count { error_at(from, to, input, i) == tally.largest_error })
    and tally.largest_error >= 0.0
}

pub proof fn costs_agree(
  a: Tally,
  b: Tally,
  from: Precision,
  to: Precision,
  input: [u8],
  count: Int,
) {
  require is_cost(a, from, to, input, count), is_cost(b, from, to, input, count)
  claim a == b
}

pub proof fn load_is_little_endian(precision: Precision, data: [u8], index: Size) {
  require (index + 1) * precision.width <= data.size
  claim precision.load(data, index) == element(precision, data, index)
}

// Whether `run` has `count` of the elements in `data`, from index `first` on.
pub spec fn is_run(precision: Precision, data: [u8], first: Int, count: Int, run: [u8]) -> Bool {
  every i in 0..count {
    element(precision, run, i) == element(precision, data, first + i)
  }
}

pub proof fn slice_is_a_run(precision: Precision, data: [u8], first: Int, count: Int, run: [u8]) {
  require 0 <= first, 0 <= count, (first + count) * precision.width <= data.size
  require run == data[first * precision.width..(first + count) * precision.width]
  claim is_run(precision, data, first, count, run)
}

pub proof fn runs_join_up(
  from: Precision,
  to: Precision,
  input: [u8],
  first: Int,
  count: Int,
  run: [u8],
  earlier: [u8],
  added: [u8],
) {
  require 0 <= first, 0 <= count, is_run(from, input, first, count, run)
  require is_converted(earlier, from, to, input, first), is_converted(added, from, to, run, count)
  claim is_converted(earlier + added, from, to, input, first + count)
}

pub proof fn costs_add_up(
  from: Precision,
  to: Precision,
  input: [u8],
  first: Int,
  count: Int,
  run: [u8],
  earlier: Tally,
  added: Tally,
  sum: Tally,
) {
  require 0 <= first, 0 <= count, is_run(from, input, first, count, run)
  require is_cost(earlier, from, to, input, first), is_cost(added, from, to, run, count)
  require sum.is_sum_of(earlier, added)
  claim is_cost(sum, from, to, input, first + count)

  prove every category: Category {
    sum.count(category)
      == range_list(0, first + count).count(i => category_at(from, to, input, i) == category)
  } by {
    counts_add_up(from, to, input, first, count, run, category)
  }

  prove every i in 0..count {
    error_at(from, to, run, i) == error_at(from, to, input, first + i)
  }
}

proof fn counts_add_up(
  from: Precision,
  to: Precision,
  input: [u8],
  first: Int,
  count: Int,
  run: [u8],
  category: Category,
) {
  require 0 <= first, 0 <= count, is_run(from, input, first, count, run)
  claim range_list(0, first + count).count(i => category_at(from, to, input, i) == category)
    == range_list(0, first).count(i => category_at(from, to, input, i) == category)
      + range_list(0, count).count(i => category_at(from, to, run, i) == category)
  decreases count

  if count > 0 {
    counts_add_up(from, to, input, first, count - 1, run, category)
  }
}
