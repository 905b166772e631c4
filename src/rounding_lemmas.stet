// Narrowing keeps numbers in order, and changes its answer at each midpoint between two elements.
// Together those settle what it does to all the F32s between the midpoints.
part of rounding

// The F32 bits of 2^-14, below which a half float is subnormal.
const smallest_normal_half: u32 = 0x3880_0000

pub proof fn values_rise(precision: Precision, low: u32, high: u32) {
  require low <= high <= infinity(precision)
  claim if low < high { value(precision, low) < value(precision, high) }
  decreases high

  if low < high {
    values_rise(precision, low, high - 1)
    prove value(precision, high - 1) < value(precision, high) by { cases precision }
  }
}

pub proof fn widening_is_exact(from: Precision, bits: u32) {
  require bits <= infinity(from)

  spec single = convert(from, :f32, bits)
  claim if bits < infinity(from) {
    single < infinity(:f32) and value(:f32, single) == value(from, bits)
  }

  claim if bits == infinity(from) { single == infinity(:f32) }

  if from is :bf16 {
    prove single == bits * 0x1_0000
    prove single / 0x80_0000 == bits / 0x80 and single % 0x80_0000 == bits % 0x80 * 0x1_0000
    prove value(:f32, single) == value(from, bits)
  } else if from is :f16 and bits < 0x400 {
    tiny_widening(bits)
  } else if from is :f16 and bits < 0x7c00 {
    prove single == bits * 0x2000 + 0x3800_0000
  }
}

proof fn tiny_widening(bits: u32) {
  require bits < 0x400

  spec single = convert(:f16, :f32, bits)
  claim single < smallest_normal_half and value(:f32, single) == value(:f16, bits)
}

// The bits of the F32 that's midway between a positive 16-bit element and the next.
fn midpoint(narrow: Precision, below: u32) -> u32 {
  require narrow is :f16 | :bf16, below < infinity(narrow)

  if narrow is :bf16 { return below * 0x1_0000 + 0x8000 }
  if below >= 0x400 { return below * 0x2000 + 0x3800_1000 }

  // The first 2,048 half floats are evenly spaced, so this halves one that's twice the midpoint.
  convert(:f16, :f32, 2 * below + 1) - 0x80_0000
}

proof fn midpoint_is_midway(narrow: Precision, below: u32) {
  require narrow is :f16 | :bf16, below < infinity(narrow)

  spec middle = midpoint(narrow, below)
  claim 0 < middle < infinity(:f32)
  claim 2 * value(:f32, middle) == value(narrow, below) + value(narrow, below + 1)

  if narrow is :bf16 {
    bfloat_midpoint(below)
  } else if below >= 0x400 {
    half_midpoint(below)
  } else {
    widening_is_exact(:f16, 2 * below + 1)
    prove value(:f16, 2 * below + 1) == value(:f16, below) + value(:f16, below + 1)
  }
}

proof fn bfloat_midpoint(below: u32) {
  require below < 0x7f80

  spec middle = below * 0x1_0000 + 0x8000
  claim 2 * value(:f32, middle) == value(:bf16, below) + value(:bf16, below + 1)

  bfloat_midpoint_from_fields(below / 0x80, below % 0x80)
}

proof fn bfloat_midpoint_from_fields(exponent: u32, fraction: u32) {
  require exponent < 255, fraction < 0x80
  claim 2 * scaled(exponent, fraction * 0x1_0000 + 0x8000, 0x80_0000, 0)
    == scaled(exponent, fraction, 0x80, 16) + scaled(exponent, fraction + 1, 0x80, 16)
}

proof fn half_midpoint(below: u32) {
  require 0x400 <= below < 0x7c00

  spec middle = below * 0x2000 + 0x3800_1000
  claim 2 * value(:f32, middle) == value(:f16, below) + value(:f16, below + 1)

  prove value(:f16, below + 1) == scaled(below / 0x400, below % 0x400 + 1, 0x400, 125)
}

fn turns_at_midpoint(narrow: Precision, below: u32) -> Bool {
  require narrow is :f16 | :bf16, below < infinity(narrow)

  middle = midpoint(narrow, below)
  convert(:f32, narrow, middle - 1) == below
    and convert(:f32, narrow, middle) == below + below % 2
    and convert(:f32, narrow, middle + 1) == below + 1
}

fn tiny_halves_turn(start: u32) -> Bool {
  require start <= 0x300
  claim result == every below in start..start + 0x100 { turns_at_midpoint(:f16, below) }

  for below in start..start + 0x100 {
    if not turns_at_midpoint(:f16, below) { return false }
  }

  true
}

proof fn narrowing_turns_at_midpoint(narrow: Precision, below: u32) {
  require narrow is :f16 | :bf16, below < infinity(narrow)
  claim turns_at_midpoint(narrow, below)

  // The prover tries each of the 1,024 subnormal half floats, in loops short enough for it to run.
  prove tiny_halves_turn(0) and tiny_halves_turn(0x100)
  prove tiny_halves_turn(0x200) and tiny_halves_turn(0x300)
}

// Only an even element is chosen for a number that's right on a midpoint.
proof fn narrowing_stays_between_midpoints(narrow: Precision, single: u32) {
  require narrow is :f16 | :bf16, single < infinity(:f32)

  spec chosen = convert(:f32, narrow, single)
  claim chosen <= infinity(narrow)
  claim if chosen > 0 {
    2 * value(:f32, single) >= value(narrow, chosen - 1) + value(narrow, chosen) + chosen % 2
  }

  claim if chosen < infinity(narrow) {
    2 * value(:f32, single) <= value(narrow, chosen) + value(narrow, chosen + 1) - chosen % 2
  }

  narrowing_keeps_order(narrow, single, single)
  if chosen > 0 {
    middle = midpoint(narrow, chosen - 1)
    midpoint_is_midway(narrow, chosen - 1)
    narrowing_turns_at_midpoint(narrow, chosen - 1)
    if single < middle { narrowing_keeps_order(narrow, single, middle - 1) }
    values_rise(:f32, middle, single)
  }

  if chosen < infinity(narrow) {
    middle = midpoint(narrow, chosen)
    midpoint_is_midway(narrow, chosen)
    narrowing_turns_at_midpoint(narrow, chosen)
    if single > middle { narrowing_keeps_order(narrow, middle + 1, single) }
    values_rise(:f32, single, middle)
  }
}

proof fn narrowing_keeps_order(narrow: Precision, low: u32, high: u32) {
  require narrow is :f16 | :bf16, low <= high <= infinity(:f32)
  claim convert(:f32, narrow, low) <= convert(:f32, narrow, high) <= infinity(narrow)

  if narrow is :f16 and low < smallest_normal_half {
    tiny_narrowing(low)
    if high < smallest_normal_half {
      tiny_narrowing(high)
      prove F32.from_bits(low) + 0.5 <= F32.from_bits(high) + 0.5
    }
  }
}

// The F32s just above 0.5 are 2^-24 apart, as subnormal half floats are, so adding 0.5 rounds
// alike.
proof fn tiny_narrowing(single: u32) {
  require single & 0x7fff_ffff < smallest_normal_half

  spec tiny = F32.from_bits(single & 0x7fff_ffff)
  claim 0.5 <= tiny + 0.5 <= 0.50006104
  claim 0x3f00_0000 <= (tiny + 0.5).bits() <= 0x3f00_0400
  claim convert(:f32, :f16, single) == (single >> 31) * 0x8000 + (tiny + 0.5).bits() - 0x3f00_0000

  prove 0.0 <= tiny <= 6.1035156e-5
}
