fn bound_of(text: Str) -> Bound? { Limit.read(text)?.bound }

fn is_over(text: Str, tally: Tally, magnitude: F32 = 0.0) -> Bool {
  (Limit.read(text) else panic("the limit is valid")).is_exceeded_by(tally, magnitude)
}

test "each form of amount" {
  expect bound_of("rounded=0") == :count(:rounded, 0)
  expect bound_of("overflowed=999999999999999999") == :count(:overflowed, 999_999_999_999_999_999)
  expect bound_of("flushed=0.5%") == :share_of_elements(:flushed, 500_000)
  expect bound_of("subnormal=0.000001%") == :share_of_elements(:subnormal, 1)
  expect bound_of(each("error=100%", "error=0100.000000%")) == :share_of_magnitude(100_000_000)
  expect bound_of(each("error=0.001", "error=1e-3", "error=0.0001E+1")) == :error(0.001)
  expect bound_of("error=3.4028235e38") == :error(F32.max_value())
  expect bound_of(each("error=0", "error=1e-60", "error=1e-99999999999999999999")) == :error(0.0)
}

// This is just above a tie between two F32s, and as an F64 it would be the tie.
test "an error is rounded only once" {
  expect bound_of("error=1.00000005960464477539062500001") == :error(1.0 + F32.epsilon())
}

test "a limit is shown as it was typed" {
  text = each("flushed=007", "flushed=0.50%", "error=1E-3")
  expect Limit.read(text)?.text() == text
}

test "an unknown WHAT is refused" {
  expect bound_of(each("", "=1", "flushed", "exact=1", "exact=1%", "Error=1", "size=1")) is none
}

test "an amount outside the forms is refused" {
  amount = each("", "-1", "-0", "+1", " 1", "1 ", "1_0", "0x1", "1=1", ".5", "5.", "1.2.3", "١")
  expect bound_of("{each("flushed", "error")}={amount}{each("", "%")}") is none
}

test "a count is whole, and has at most 18 digits" {
  amount = each("1.5", "1.0", "1e3", "1000000000000000000", "0000000000000000001")
  expect bound_of("flushed={amount}") is none
}

test "a percentage is at most 100, with at most six places" {
  amount = each("100.000001", "101", "0.0000001", "1.0000000", "1e1", "1%", "99999999999999999999")
  expect bound_of("{each("flushed", "error")}={amount}%") is none
}

test "an error is a finite f32" {
  amount = each("3.4028236e38", "1e99999999999999999999", "Infinity", "inf", "NaN", "1e", "1e1.5")
  expect bound_of("error={amount}") is none
}

test "a count is over only its own limit, and only beyond the amount" {
  tally = Tally { exact: 10, rounded: 1, overflowed: 2, subnormal: 3, flushed: 4 }
  (what, count) = each(("rounded", 1), ("overflowed", 2), ("subnormal", 3), ("flushed", 4))
  expect not is_over("{what}={count}", tally) and is_over("{what}={count - 1}", tally)
  expect not is_over("{what}={5 * count}%", tally)
  expect is_over("{what}={5 * count - 1}.999999%", tally)
}

test "a share of the largest tensor is exact" {
  half = 1 << 55
  expect not is_over("flushed=50%", Tally { exact: half, flushed: half })
  expect is_over("flushed=50%", Tally { exact: half - 1, flushed: half })
}

test "an empty tensor is over no limit" {
  expect not is_over(each("flushed=0", "flushed=0%", "error=0", "error=0%"), Tally {})
}

test "an overflow is over every error limit" {
  tally = Tally { overflowed: 1, largest_error: F32.infinity() }
  expect is_over(each("error=3.4028235e38", "error=100%"), tally, F32.max_value())
}

test "an error that's pasted from a report is met, and the next one up isn't" (drawn: u32) {
  bits = drawn % 0x7f80_0000
  pasted = "error={F32.from_bits(bits)}"
  expect not is_over(pasted, Tally { largest_error: F32.from_bits(bits) })
  expect is_over(pasted, Tally { largest_error: F32.from_bits(bits + 1) })
}

// The errors are the whole numbers on each side of the bound. Both sides are then scaled by a power
// of two, from the subnormals up to the largest F32s.
test "a share of the magnitude is compared as whole numbers would be" (a: u32, b: u32, c: u8) {
  (magnitude, share) = (Int(a) % (1 << 24), Int(b) % (whole + 1))
  allowed = magnitude * share / whole
  scale = Int(c) % 254 - 149
  text = "error={share / 1_000_000}.{(share % 1_000_000).zero_pad(6)}%"
  error = allowed + each(0, 1)
  tally = Tally { largest_error: F32(error).ldexp(scale) }
  expect is_over(text, tally, F32(magnitude).ldexp(scale)) == (error > allowed)
}

test "an error that equals its share isn't over it" {
  expect not is_over("error=0.1%", Tally { largest_error: 1.0 }, 1000.0)
  expect is_over("error=0.1%", Tally { largest_error: 1.0 }, 999.99994)
  expect not is_over("error=29%", Tally { largest_error: 29.0 }, 100.0)
}
