// What the report has to say about one element, as README.md has it. The program runs none of this.
//
// The categories are stated on the elements' bits and exact values, so they share nothing with
// `classify`, or with the constants that it uses.
import ./precision { Precision, convert }
import ./rounding { infinity, sign_bit, value }
import ./tally { Category, classify, error_of }

// Subnormal numbers have lower bits than this.
table first_normal(precision: Precision) -> u32 {
  :f32  => 0x80_0000
  :f16  => 0x400
  :bf16 => 0x80
}

// The category of an element whose bits were `before` as a `from`, and are `after` as a `to`.
pub spec fn category_of(from: Precision, to: Precision, before: u32, after: u32) -> Category {
  opaque

  (was, now) = (before % sign_bit(from), after % sign_bit(to))
  if was < infinity(from) and now == infinity(to) { return :overflowed }
  if was != 0 and now == 0 { return :flushed }
  if first_normal(from) <= was < infinity(from) and 0 < now < first_normal(to) { return :subnormal }
  if is_unchanged(from, to, before, after) { :exact } else { :rounded }
}

spec fn is_unchanged(from: Precision, to: Precision, before: u32, after: u32) -> Bool {
  (was, now) = (before % sign_bit(from), after % sign_bit(to))
  if was > infinity(from) { return now > infinity(to) }
  if (before >= sign_bit(from)) != (after >= sign_bit(to)) { return false }
  if was == infinity(from) { return now == infinity(to) }
  now < infinity(to) and value(from, was) == value(to, now)
}

// How far an element moved. An infinity or a NaN stays what it was.
pub spec fn distance(from: Precision, to: Precision, before: u32, after: u32) -> F32 {
  opaque

  if before % sign_bit(from) >= infinity(from) { return 0.0 }
  (to.decode(after % (2 * sign_bit(to))) - from.decode(before % (2 * sign_bit(from)))).abs()
}

pub proof fn error_of_is_right(from: Precision, to: Precision, bits: u32) {
  require from.width == 4 or bits <= 0xffff

  spec converted = convert(from, to, bits)
  claim error_of(from.decode(bits), to.decode(converted)) == distance(from, to, bits, converted)

  decoding_keeps_the_kind(from, bits)
  decoding_keeps_the_kind(to, converted)
  classify_is_right(from, to, bits)
  was = bits % sign_bit(from)
  rounding.keeps_infinities_and_nans(from, to, bits)
  if was <= infinity(from) { rounding.keeps_the_sign(from, to, was) }
  if was < infinity(from) { rounding.rounds_to_nearest_even(from, to, was, 0) }
  prove converted % (2 * sign_bit(to)) == converted and bits % (2 * sign_bit(from)) == bits
}

pub proof fn classify_is_right(from: Precision, to: Precision, bits: u32) {
  require from.width == 4 or bits <= 0xffff

  spec converted = convert(from, to, bits)
  claim classify(from, to, from.decode(bits), to.decode(converted))
    == category_of(from, to, bits, converted)

  (was, now) = (bits % sign_bit(from), converted % sign_bit(to))
  (before, after) = (from.decode(bits), to.decode(converted))
  decoding_keeps_the_kind(from, bits)
  decoding_keeps_the_kind(to, converted)
  rounding.keeps_infinities_and_nans(from, to, bits)
  if was <= infinity(from) {
    rounding.keeps_the_sign(from, to, was)
    prove now == convert(from, to, was)
    prove (bits >= sign_bit(from)) == (converted >= sign_bit(to))
    if was < infinity(from) and now < infinity(to) {
      equal_floats_have_equal_values(from, to, was, now)
    }
  }

  prove (before == after or before.is_nan()) == is_unchanged(from, to, bits, converted)
}

proof fn decoding_keeps_the_kind(precision: Precision, bits: u32) {
  require precision.width == 4 or bits <= 0xffff

  spec magnitude = bits % sign_bit(precision)
  spec decoded = precision.decode(bits)
  claim decoded.is_nan() == (magnitude > infinity(precision))
  claim (decoded.abs() == F32.infinity()) == (magnitude == infinity(precision))
  claim (decoded == 0.0) == (magnitude == 0)
  claim (decoded.abs() < precision.smallest_normal) == (magnitude < first_normal(precision))
  claim if not decoded.is_nan() {
    decoded
      == if bits >= sign_bit(precision) {
        -precision.decode(magnitude)
      } else {
        precision.decode(magnitude)
      }
  }

  if magnitude <= infinity(precision) {
    single = convert(precision, :f32, magnitude)
    rounding.keeps_the_sign(precision, :f32, magnitude)
    rounding.widening_is_exact(precision, magnitude)
    prove decoded.bits() == single + if bits >= sign_bit(precision) { 0x8000_0000 } else { 0 }
    prove precision.smallest_normal.bits() == convert(precision, :f32, first_normal(precision))

    widening_keeps_order(precision, magnitude, precision, first_normal(precision))
    rounding.values_rise(
      precision,
      min(magnitude, first_normal(precision)),
      max(magnitude, first_normal(precision)),
    )
  }
}

proof fn equal_floats_have_equal_values(from: Precision, to: Precision, was: u32, now: u32) {
  require was < infinity(from), now < infinity(to)
  claim (from.decode(was) == to.decode(now)) == (value(from, was) == value(to, now))

  widening_keeps_order(from, was, to, now)
  rounding.widening_is_exact(from, was)
  rounding.widening_is_exact(to, now)
}

proof fn widening_keeps_order(from: Precision, was: u32, to: Precision, now: u32) {
  require was <= infinity(from), now < infinity(to)

  spec a = convert(from, :f32, was)
  spec b = convert(to, :f32, now)
  claim if was == infinity(from) { a > b }
  claim if was < infinity(from) {
    (a < b) == (value(from, was) < value(to, now))
      and (a == b) == (value(from, was) == value(to, now))
  }

  rounding.widening_is_exact(from, was)
  rounding.widening_is_exact(to, now)
  rounding.values_rise(:f32, min(a, b), max(a, b))
}
