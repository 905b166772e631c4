// What a conversion cost: a category for each element, and the largest error.
import ./precision { Precision }

pub type Category = exact | rounded | overflowed | subnormal | flushed

// Returns the category of an element whose value was `before` as a `from`, and is `after` as a
// `to`. One that has become subnormal counts as that even if its value is unchanged.
pub inline fn classify(from: Precision, to: Precision, before: F32, after: F32) -> Category {
  // No damage passes for something milder, and nothing that's changed passes for exact.
  claim (result is :overflowed) == (before.is_finite() and after.abs() == F32.infinity())
  claim (result is :flushed) == (before.abs() > 0.0 and after == 0.0)
  claim (result is :subnormal)
    == (before.abs() >= from.smallest_normal and 0.0 < after.abs() < to.smallest_normal)
  claim if result is :exact { before == after or before.is_nan() }
  claim if result is :rounded { before != after and not before.is_nan() }

  (was, now) = (before.abs(), after.abs())
  if (was >= from.smallest_normal) & (now > 0.0) & (now < to.smallest_normal) {
    :subnormal
  } else if (before == after) | before.is_nan() {
    :exact
  } else if (now == F32.infinity()) & (was < F32.infinity()) {
    :overflowed
  } else if now == 0.0 {
    :flushed
  } else {
    :rounded
  }
}

// Returns how far an element moved, which is infinite if it overflowed, and 0 for an infinity or a
// NaN that stayed one. The difference between a number and its rounding is exact as an F32.
pub inline fn error_of(before: F32, after: F32) -> F32 {
  claim result >= 0.0
  claim if before.is_finite() and not after.is_nan() { result == (after - before).abs() }
  claim if before.is_nan() or before == after { result == 0.0 }

  distance = (after - before).abs()
  if distance > 0.0 { distance } else { 0.0 }
}

pub data Tally {
  exact: Size = 0,
  rounded: Size = 0,
  overflowed: Size = 0,
  subnormal: Size = 0,
  flushed: Size = 0,
  largest_error: F32 = 0.0,
}

pub fn Tally.count(self, category: Category) -> Size {
  match category {
    :exact => @exact
    :rounded => @rounded
    :overflowed => @overflowed
    :subnormal => @subnormal
    :flushed => @flushed
  }
}

pub fn Tally.total(self) -> Int { @exact + @rounded + @overflowed + @subnormal + @flushed }

pub fn Tally.record(edit self, category: Category, error: F32) {
  match category {
    :exact => @exact += 1
    :rounded => @rounded += 1
    :overflowed => @overflowed += 1
    :subnormal => @subnormal += 1
    :flushed => @flushed += 1
  }

  @largest_error = max(@largest_error, error)
}

pub spec fn Tally.is_sum_of(self, a: Tally, b: Tally) -> Bool {
  (every category: Category { @count(category) == a.count(category) + b.count(category) })
    and identical(@largest_error, max(a.largest_error, b.largest_error))
}

pub fn Tally.plus(self, other: Tally) -> Tally {
  claim result.is_sum_of(self, other)

  Tally {
    exact: @exact + other.exact,
    rounded: @rounded + other.rounded,
    overflowed: @overflowed + other.overflowed,
    subnormal: @subnormal + other.subnormal,
    flushed: @flushed + other.flushed,
    largest_error: max(@largest_error, other.largest_error),
  }
}
