// A slow model of the conversion, written from the spec's words. It takes only types from the
// program, and doesn't use the half module: it searches the new type for the nearest value.
import sim
import ./precision { Precision }
import ./tally { Tally }

type Layout { bytes: Int, fraction_bits: Int, bias: Int, sign: Int, infinity: Int }

fn layout_of(precision: Precision) -> Layout {
  match precision {
    :f32 => Layout { bytes: 4, fraction_bits: 23, bias: 127, sign: 1 << 31, infinity: 0x7f80_0000 }
    :f16 => Layout { bytes: 2, fraction_bits: 10, bias: 15, sign: 1 << 15, infinity: 0x7c00 }
    :bf16 => Layout { bytes: 2, fraction_bits: 7, bias: 127, sign: 1 << 15, infinity: 0x7f80 }
  }
}

fn Layout.first_normal(self) -> Int { 1 << @fraction_bits }

fn Layout.value(self, bits: Int) -> F64 {
  (exponent, fraction) = (bits / @first_normal(), bits % @first_normal())
  significand = if exponent == 0 { fraction } else { @first_normal() + fraction }
  F64(significand).ldexp(max(exponent, 1) - @bias - @fraction_bits)
}

fn Layout.nearest(self, value: F64) -> Int {
  var below = 0, above = @infinity
  while above - below > 1 {
    middle = (below + above) / 2
    if @value(middle) <= value { below = middle } else { above = middle }
  }

  midpoint = (@value(below) + @value(above)) / 2.0
  if value < midpoint or (value == midpoint and below % 2 == 0) { below } else { above }
}

fn convert_one(from: Layout, to: Layout, bits: Int, edit tally: Tally) -> Int {
  (sign, before) = (bits / from.sign * to.sign, bits % from.sign)
  if before >= from.infinity {
    tally.exact += 1
    return to.infinity + if before == from.infinity { sign } else { to.first_normal() / 2 }
  }

  after = to.nearest(from.value(before))
  var error = (to.value(after) - from.value(before)).abs()
  if after == to.infinity {
    tally.overflowed += 1
    error = F64.infinity()
  } else if after == 0 and before != 0 {
    tally.flushed += 1
  } else if after < to.first_normal() and before >= from.first_normal() {
    tally.subnormal += 1
  } else if error == 0.0 {
    tally.exact += 1
  } else {
    tally.rounded += 1
  }

  expect F64(F32(error)) == error
  tally.largest_error = max(tally.largest_error, F32(error))
  sign + after
}

pub fn data_of(precision: Precision, elements: [Int]) -> List<u8> {
  var data = List<u8>()
  for bits in elements {
    data.extend(u32(bits).le_bytes()[..layout_of(precision).bytes])
  }

  data
}

// Returns the converted data, and its report.
pub fn converted(from: Precision, to: Precision, elements: [Int]) -> (List<u8>, Tally) {
  var tally = Tally {}, results = List<Int>()
  for bits in elements {
    results.push(convert_one(layout_of(from), layout_of(to), bits, edit tally))
  }

  (data_of(to, results), tally)
}

pub fn largest_magnitude(precision: Precision, elements: [Int]) -> F64 {
  layout = layout_of(precision)
  finite = elements.map(bits => bits % layout.sign).filter(bits => bits < layout.infinity)
  layout.value(finite.max() else 0)
}

// Returns an element's bits. Ties and the ends of each type's range come up often.
pub fn any_element(precision: Precision) -> Int {
  layout = layout_of(precision)
  last_exponent = layout.infinity / layout.first_normal()
  exponent = sim.one_of([
    0,
    1,
    last_exponent - 1,
    last_exponent,
    Sim.below(last_exponent),
    (layout.bias - 27 + Sim.below(45)).clamp(0, last_exponent),
  ])

  step = 1 << Sim.below(layout.fraction_bits)
  near_tie = Sim.below(layout.first_normal() / step) * step + Sim.below(3) - 1
  fraction = sim.one_of([0, -1, near_tie, near_tie]).floor_mod(layout.first_normal())
  Sim.below(2) * layout.sign + exponent * layout.first_normal() + fraction
}

// Returns seven different elements, from both ends of the type's range and between them.
pub fn varied_elements(precision: Precision) -> List<Int> {
  layout = layout_of(precision)
  one = layout.bias * layout.first_normal()
  [
    one,
    layout.sign + one + 1,
    1,
    layout.nearest(1e-5),
    layout.infinity - 1,
    layout.sign,
    layout.sign + layout.infinity + 1,
  ]
}

// The amount is a whole percentage, a count, or for an error, the exponent of a power of two.
pub data Limit { what: Text, amount: Int, is_percentage: Bool }

pub fn any_limit() -> Limit {
  what = sim.one_of(["rounded", "overflowed", "subnormal", "flushed", "error"])
  is_percentage = Sim.below(2) == 0
  amount = if is_percentage {
    sim.one_of([0, 1, 25, 50, 100])
  } else if what == "error" {
    Sim.below(60) - 30
  } else {
    Sim.below(3)
  }

  Limit { what, amount, is_percentage }
}

pub fn Limit.typed(self) -> Text {
  if @is_percentage { return "{@what}={@amount}%" }
  if @what == "error" { "error={F64(1.0).ldexp(@amount)}" } else { "{@what}={@amount}" }
}

pub fn Limit.is_exceeded(self, from: Precision, to: Precision, elements: [Int]) -> Bool {
  (_, tally) = converted(from, to, elements)
  if @what == "error" {
    error = F64(tally.largest_error)
    if tally.overflowed > 0 { return true }
    if not @is_percentage { return error > F64(1.0).ldexp(@amount) }
    return 100.0 * error > F64(@amount) * largest_magnitude(from, elements)
  }

  count = match @what {
    "rounded" => tally.rounded
    "overflowed" => tally.overflowed
    "subnormal" => tally.subnormal
    else => tally.flushed
  }

  if @is_percentage { 100 * count > @amount * elements.size } else { count > @amount }
}
