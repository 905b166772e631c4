// The largest finite magnitude among some elements, which an error limit can be a percentage of.
import ./elements { element, is_run }
import ./precision { Precision }

// An infinity or a NaN counts as 0.
spec fn magnitude_at(precision: Precision, data: [u8], index: Int) -> F32 {
  value = precision.decode(element(precision, data, index))
  if value.is_finite() { value.abs() } else { 0.0 }
}

// Whether none of the first `count` elements is larger than this, and one is as large.
pub spec fn is_largest(largest: F32, precision: Precision, data: [u8], count: Int) -> Bool {
  opaque

  largest >= 0.0
    and (every i in 0..count { magnitude_at(precision, data, i) <= largest })
    and (largest == 0.0 or any i in 0..count { magnitude_at(precision, data, i) == largest })
}

pub proof fn largest_of_both(
  precision: Precision,
  data: [u8],
  first: Int,
  count: Int,
  run: [u8],
  earlier: F32,
  added: F32,
) {
  require 0 <= first, 0 <= count, is_run(precision, data, first, count, run)
  require is_largest(earlier, precision, data, first), is_largest(added, precision, run, count)
  claim is_largest(max(earlier, added), precision, data, first + count)
}

// Returns 0 if none of the `count` elements is finite.
pub simd fn largest_in_run(precision: Precision, count: Size, input: [u8]) -> F32 {
  require input.size == count * precision.width
  claim is_largest(result, precision, input, count)

  // Each arm gets its own copy of the loop, with no test of the type inside it.
  match precision {
    :f32 => largest_of(:f32, count, input)
    :f16 => largest_of(:f16, count, input)
    :bf16 => largest_of(:bf16, count, input)
  }
}

inline fn largest_of(precision: Precision, count: Size, input: [u8]) -> F32 {
  require input.size == count * precision.width
  claim is_largest(result, precision, input, count)

  var largest_bits = u32(0)  // Floats that aren't negative are in the same order as their bits.
  for i in 0..count {
    invariant largest_bits < 0x7f80_0000
    invariant every k in 0..i {
      magnitude_at(precision, input, k) <= F32.from_bits(largest_bits)
    }

    invariant largest_bits == 0 or any k in 0..i {
      magnitude_at(precision, input, k) == F32.from_bits(largest_bits)
    }

    magnitude = precision.decode(precision.load(input, i)).abs()
    finite = if magnitude < F32.infinity() { magnitude } else { 0.0 }
    largest_bits = max(largest_bits, finite.bits())
  }

  F32.from_bits(largest_bits)
}
