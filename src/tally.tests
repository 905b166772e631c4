fn category_of(from: Precision, to: Precision, before: F32) -> Category {
  classify(from, to, before, to.decode(to.encode(before)))
}

fn power_of_two(exponent: Int) -> F32 { F32(1.0).ldexp(exponent) }

test "each category, at its edges" {
  sign = each(F32(1.0), F32(-1.0))
  expect category_of(:f32, :f16, sign * 0.0) == :exact
  expect category_of(:f32, :f16, sign * 65_504.0) == :exact
  expect category_of(:f32, :f16, sign * 65_519.0) == :rounded
  expect category_of(:f32, :f16, sign * 65_520.0) == :overflowed
  expect category_of(:f32, :bf16, sign * F32.max_value()) == :overflowed
  expect category_of(:f32, :f16, sign * power_of_two(-14)) == :exact
  expect category_of(:f32, :f16, sign * 6.1e-5) == :subnormal
  expect category_of(:f32, :f16, sign * 3e-8) == :subnormal
  expect category_of(:f32, :f16, sign * power_of_two(-25)) == :flushed
}

test "an infinity or a NaN that was there already costs nothing" {
  value = each(F32.infinity(), -F32.infinity(), F32.nan())
  expect category_of(:f32, :f16, value) == :exact
  expect error_of(value, value) == 0.0
}

test "a value that rounds up to the smallest normal number isn't subnormal" {
  expect category_of(:f32, :f16, 6.1034e-5) == :rounded
}

test "an unchanged value counts as subnormal only if it was normal before" {
  expect category_of(:f32, :f16, power_of_two(-15)) == :subnormal
  expect category_of(:f16, :f32, power_of_two(-15)) == :exact
  expect category_of(:f32, :bf16, power_of_two(-130)) == :exact
  expect category_of(:f32, :bf16, 1e-39) == :rounded
  expect category_of(:f32, :bf16, 1e-45) == :flushed
}

test "the error is a distance, and is infinite after an overflow" {
  expect error_of(2049.0, 2048.0) == 1.0
  expect error_of(-2051.0, -2052.0) == 1.0
  expect error_of(-1e-9, -0.0) == 1e-9
  expect error_of(-1e9, -F32.infinity()) == F32.infinity()
}
