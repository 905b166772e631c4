// What converting an element does, as IEEE 754 would have it. The program runs none of this.
//
// The claims use exact integers and the standard's formula for an element's value, so they share
// nothing with the code that they judge.
import ./precision { Precision, convert }

part rounding_lemmas

pub table sign_bit(precision: Precision) -> u32 {
  :f32          => 0x8000_0000
  :f16 or :bf16 => 0x8000
}

// Positive numbers have lower bits than infinity's, and positive NaNs have higher ones.
pub table infinity(precision: Precision) -> u32 {
  :f32  => 0x7f80_0000
  :f16  => 0x7c00
  :bf16 => 0x7f80
}

// The value of a positive element, in units of 2^-149. For infinity it's the power of two that
// follows the largest number, which is what the standard rounds against to decide an overflow.
pub spec fn value(precision: Precision, bits: u32) -> Int {
  match precision {
    :f32 => scaled(bits / 0x80_0000, bits % 0x80_0000, 0x80_0000, 0)
    :f16 => scaled(bits / 0x400, bits % 0x400, 0x400, 125)
    :bf16 => scaled(bits / 0x80, bits % 0x80, 0x80, 16)
  }
}

// The type's smallest subnormal is `1 << least_shift` units.
spec fn scaled(exponent: Int, fraction: Int, hidden_bit: Int, least_shift: u8) -> Int {
  if exponent <= 0 { return fraction << least_shift }
  (hidden_bit + fraction) << (least_shift + exponent - 1)
}

// For a positive number, no other element is nearer than the one that's chosen, and if another is
// as near, the chosen one is even.
pub proof fn rounds_to_nearest_even(from: Precision, to: Precision, bits: u32, other: u32) {
  require bits < infinity(from), other <= infinity(to)

  spec chosen = convert(from, to, bits)
  spec error = (value(to, chosen) - value(from, bits)).abs()
  spec other_error = (value(to, other) - value(from, bits)).abs()
  claim chosen <= infinity(to)
  claim error <= other_error
  claim if error == other_error and other != chosen { chosen % 2 == 0 }

  widening_is_exact(from, bits)
  single = convert(from, :f32, bits)
  prove chosen == convert(:f32, to, single)
  if to is not :f32 { narrowing_stays_between_midpoints(to, single) }
  if other < chosen {
    values_rise(to, other, chosen - 1)
    values_rise(to, chosen - 1, chosen)
  }

  if other > chosen {
    values_rise(to, chosen, chosen + 1)
    values_rise(to, chosen + 1, other)
  }
}

// A negative number is converted like the positive one, and stays negative even if it becomes zero.
pub proof fn keeps_the_sign(from: Precision, to: Precision, bits: u32) {
  require bits <= infinity(from)
  claim convert(from, to, sign_bit(from) + bits) == sign_bit(to) + convert(from, to, bits)

  single = convert(from, :f32, bits)
  widening_is_exact(from, bits)
  prove convert(from, :f32, sign_bit(from) + bits) == 0x8000_0000 + single
  prove convert(from, to, bits) == convert(:f32, to, single)
  prove convert(from, to, sign_bit(from) + bits) == convert(:f32, to, 0x8000_0000 + single)
  if single < smallest_normal_half {
    tiny_narrowing(single)
    tiny_narrowing(0x8000_0000 + single)
  }
}

pub proof fn keeps_infinities_and_nans(from: Precision, to: Precision, bits: u32) {
  require bits < 2 * sign_bit(from)
  claim convert(from, to, infinity(from)) == infinity(to)
  claim if bits % sign_bit(from) > infinity(from) {
    convert(from, to, bits) % sign_bit(to) > infinity(to)
  }

  if bits % sign_bit(from) > infinity(from) { prove from.decode(bits).is_nan() }
}

// Widening and then narrowing gives back the bits of everything but a NaN.
pub proof fn widening_can_be_undone(narrow: Precision, bits: u32) {
  require narrow is :f16 | :bf16, bits <= 0xffff, bits % 0x8000 <= infinity(narrow)
  claim convert(:f32, narrow, convert(narrow, :f32, bits)) == bits

  positive = bits % 0x8000
  single = convert(narrow, :f32, positive)
  widening_is_exact(narrow, positive)
  keeps_the_sign(:f32, narrow, single)
  if positive < infinity(narrow) {
    rounds_to_nearest_even(:f32, narrow, single, positive)
    back = convert(:f32, narrow, single)
    values_rise(narrow, min(back, positive), max(back, positive))
  }

  prove convert(:f32, narrow, single) == positive
}
