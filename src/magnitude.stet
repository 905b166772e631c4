// The largest finite magnitude among some elements, which an error limit can be a percentage of.
import ./precision { Precision }

// Returns 0 if none of the `count` elements is finite.
pub simd fn largest_in_run(precision: Precision, count: Size, input: [u8]) -> F32 {
  require input.size == count * precision.width

  // Each arm gets its own copy of the loop, with no test of the type inside it.
  match precision {
    :f32 => largest_of(:f32, count, input)
    :f16 => largest_of(:f16, count, input)
    :bf16 => largest_of(:bf16, count, input)
  }
}

inline fn largest_of(precision: Precision, count: Size, input: [u8]) -> F32 {
  require input.size == count * precision.width

  var largest_bits = u32(0)  // Floats that aren't negative are in the same order as their bits.
  for i in 0..count {
    magnitude = precision.decode(precision.load(input, i)).abs()
    finite = if magnitude < F32.infinity() { magnitude } else { 0.0 }
    largest_bits = max(largest_bits, finite.bits())
  }

  F32.from_bits(largest_bits)
}
