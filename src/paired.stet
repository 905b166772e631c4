// Converts a run of elements two at a time, in a loop that's compiled to vector instructions.
import half { BF16, BF16Pair, F16, F16Pair }
import ./plain { convert_each }
import ./precision { Precision }
import ./tally { Tally, classify, error_of }

// The most elements that one call takes. Its input and output then fit in a core's cache together.
pub const max_count = 1 << 16

pub simd fn convert_run(
  from: Precision,
  to: Precision,
  count: Size,
  input: [u8],
  edit output: [u8],
) -> Tally {
  proved require count <= max_count
  require input.size == count * from.width, output.size == count * to.width
  claim same as convert_each

  // Each arm gets its own copy of the loop, with no test of the types inside it.
  match (from, to) {
    (:f32, :f16) => convert_pairs(:f32, :f16, count, input, edit output)
    (:f32, :bf16) => convert_pairs(:f32, :bf16, count, input, edit output)
    (:f16, :f32) => convert_pairs(:f16, :f32, count, input, edit output)
    (:f16, :bf16) => convert_pairs(:f16, :bf16, count, input, edit output)
    (:bf16, :f32) => convert_pairs(:bf16, :f32, count, input, edit output)
    (:bf16, :f16) => convert_pairs(:bf16, :f16, count, input, edit output)
    else => convert_each(from, to, count, input, edit output)
  }
}

inline fn convert_pairs(
  from: Precision,
  to: Precision,
  count: Size,
  input: [u8],
  edit output: [u8],
) -> Tally {
  proved require count <= max_count
  require input.size == count * from.width, output.size == count * to.width
  claim same as convert_each

  var costs = Costs {}
  for pair in 0..count / 2 {
    invariant output == convert_each.after(2 * pair).output
    invariant costs.matches(convert_each.after(2 * pair).tally, 2 * pair)

    (first, second) = load_pair(from, input, pair)
    (new_first, new_second) = store_pair(to, edit output, pair, first, second)
    prove convert_each.after(2 * pair + 1).output
      == stored(to, convert_each.after(2 * pair).output, 2 * pair, first)
    prove convert_each.after(2 * pair + 2).output
      == stored(to, convert_each.after(2 * pair + 1).output, 2 * pair + 1, second)
    costs.record(from, to, first, new_first)
    prove costs.matches(convert_each.after(2 * pair + 1).tally, 2 * pair + 1)
    costs.record(from, to, second, new_second)
  }

  if count % 2 == 1 {
    last = from.decode(from.load(input, count - 1))
    bits = to.encode(last)
    to.store(edit output, count - 1, bits)
    costs.record(from, to, last, to.decode(bits))
  }

  costs.tally(count)
}

inline fn load_pair(from: Precision, input: [u8], pair: Size) -> (F32, F32) {
  require (2 * pair + 2) * from.width <= input.size
  claim identical(result.0, from.decode(from.load(input, 2 * pair)))
  claim identical(result.1, from.decode(from.load(input, 2 * pair + 1)))

  match from {
    :f32 => (F32.from_bits(input.load_le32(8 * pair)), F32.from_bits(input.load_le32(8 * pair + 4)))
    :f16 => {
      both = F16Pair.from_bits(input.load_le32(4 * pair))
      (both.first().to_f32(), both.second().to_f32())
    }
    :bf16 => {
      both = BF16Pair.from_bits(input.load_le32(4 * pair))
      (both.first().to_f32(), both.second().to_f32())
    }
  }
}

// Rounds and stores two values, and returns what they became. It doesn't use a pair's `from_f32`,
// which writes a NaN with other bits than a single element's does.
inline fn store_pair(
  to: Precision,
  edit output: [u8],
  pair: Size,
  first: F32,
  second: F32,
) -> (F32, F32) {
  require (2 * pair + 2) * to.width <= output.size
  claim output == stored(to, stored(to, old output, 2 * pair, first), 2 * pair + 1, second)
  claim identical(result.0, to.decode(to.encode(first)))
  claim identical(result.1, to.decode(to.encode(second)))

  match to {
    :f32 => {
      output.store_le32(8 * pair, first.bits())
      output.store_le32(8 * pair + 4, second.bits())
      (first, second)
    }
    :f16 => {
      both = F16Pair.of(F16.from_f32(first), F16.from_f32(second))
      output.store_le32(4 * pair, both.bits())
      (both.first().to_f32(), both.second().to_f32())
    }
    :bf16 => {
      both = BF16Pair.of(BF16.from_f32(first), BF16.from_f32(second))
      output.store_le32(4 * pair, both.bits())
      (both.first().to_f32(), both.second().to_f32())
    }
  }
}

// The data, with one element stored as the plain version stores it.
spec fn stored(to: Precision, data: [u8], index: Int, value: F32) -> [u8] {
  var changed = copy data
  to.store(edit changed, index, to.encode(value))
  changed
}

// A Tally whose fields are as wide as a vector's lanes. The sums can't wrap within `max_count`
// elements, and an overflow test would stop the loop from being vectorized.
type Costs {
  inexact: u32 = 0,  // All the elements in the other four categories
  overflowed: u32 = 0,
  subnormal: u32 = 0,
  flushed: u32 = 0,
  largest_error_bits: u32 = 0,  // Floats that aren't negative are in the same order as their bits.
}

// Whether this says the same as the tally of `count` elements.
spec fn Costs.matches(self, tally: Tally, count: Int) -> Bool {
  tally.exact == count - @inexact
    and tally.rounded == @inexact - @overflowed - @subnormal - @flushed
    and tally.overflowed == @overflowed
    and tally.subnormal == @subnormal
    and tally.flushed == @flushed
    and @largest_error_bits <= 0x7f80_0000
    and identical(tally.largest_error, F32.from_bits(@largest_error_bits))
}

// This has `classify`'s rules without its branches.
inline fn Costs.record(edit self, from: Precision, to: Precision, before: F32, after: F32) {
  proved require @largest_error_bits <= 0x7f80_0000

  spec category = classify(from, to, before, after)
  claim @inexact == old @inexact +% u32(category is not :exact)
  claim @overflowed == old @overflowed +% u32(category is :overflowed)
  claim @subnormal == old @subnormal +% u32(category is :subnormal)
  claim @flushed == old @flushed +% u32(category is :flushed)
  claim @largest_error_bits <= 0x7f80_0000
  claim identical(
    F32.from_bits(@largest_error_bits),
    max(F32.from_bits(old @largest_error_bits), error_of(before, after)),
  )

  (was, now) = (before.abs(), after.abs())
  is_subnormal = (was >= from.smallest_normal) & (now > 0.0) & (now < to.smallest_normal)
  @inexact +%= u32(is_subnormal | ((before != after) & (was >= 0.0)))
  @overflowed +%= u32((was < F32.infinity()) & (now == F32.infinity()))
  @subnormal +%= u32(is_subnormal)
  @flushed +%= u32((was > 0.0) & (now == 0.0))
  @largest_error_bits = max(@largest_error_bits, error_of(before, after).bits())
}

inline fn Costs.tally(self, count: Size) -> Tally {
  Tally {
    exact: count - @inexact,
    rounded: Int(@inexact) - @overflowed - @subnormal - @flushed,
    overflowed: @overflowed,
    subnormal: @subnormal,
    flushed: @flushed,
    largest_error: F32.from_bits(@largest_error_bits),
  }
}
