// The most that converting one tensor may cost.
import ./tally { Category, Tally }

// A percentage in millionths, since it has at most six decimal places.
pub type Share = Int where 0 <= it <= whole

const share_places = 6
const whole = 100_000_000
const max_count_digits = 18

pub type Count = Int where it >= 0
pub type Distance = F32 where 0.0 <= it < F32.infinity()

pub type Bound =
  | count(Category, Count)
  | share_of_elements(Category, Share)
  | error(Distance)
  | share_of_magnitude(Share)

// `WHAT=AMOUNT`
pub data Limit { typed: Text, bound: Bound }

pub Limit is Shown {
  fn text(self) -> Text { @typed }
}

pub Limit is FromText {
  misfit = "must be WHAT=AMOUNT, as in overflowed=0, flushed=0.5%, error=2.5e-8 or error=1%"

  fn read(text: Str) -> Limit? {
    (what, amount) = text.cut('=')
    Limit { typed: text, bound: try read_bound(what, try amount) }
  }
}

fn read_bound(what: Str, amount: Str) -> Bound? {
  percentage = amount.strip_suffix("%")
  if what == "error" {
    if percentage is some(number) { return :share_of_magnitude(try read_share(number)) }
    return :error(try read_error(amount))
  }

  category = try Category.from_name(what)
  if category is :exact { return none }
  if percentage is some(number) { return :share_of_elements(category, try read_share(number)) }
  if amount.size > max_count_digits { return none }
  :count(category, try amount.parse_digits(10))
}

fn read_share(number: Str) -> Share? {
  (units, fraction) = number.cut('.')
  places = fraction else ""
  if not is_decimal(number) or places.size > share_places { return none }
  Share.of(try "{units}{places.pad_end(share_places, '0')}".parse_digits(10))
}

// `to_f32` checks the exponent, and refuses a number that's too large.
fn read_error(number: Str) -> Distance? {
  if not is_decimal(number.lower_ascii().cut('e').0) { return none }
  Distance.of(try number.to_f32())
}

// Whether it's digits, or digits on both sides of a point.
fn is_decimal(number: Str) -> Bool {
  (units, fraction) = number.cut('.')
  is_digits(units) and is_digits(fraction else "0")
}

fn is_digits(text: Str) -> Bool {
  not text.is_empty() and text.bytes.all(byte => byte.is_digit())
}

pub fn needs_magnitude(limits: [Limit]) -> Bool {
  limits.any(limit => limit.bound is :share_of_magnitude(_))
}

// `magnitude` is the largest finite one among the tensor's original elements.
pub fn Limit.is_exceeded_by(self, tally: Tally, magnitude: F32) -> Bool {
  // An overflow is over every error limit.
  claim if @bound is :error(_) | :share_of_magnitude(_) {
    if tally.largest_error == F32.infinity() and magnitude.is_finite() { result }
  }

  // A limit of 0 lets nothing through, however long the tensor is.
  claim if @bound is :count(category, 0) | :share_of_elements(category, 0) {
    result == (tally.count(category) > 0)
  }

  // A tensor that came through exactly is over no limit.
  claim if tally.exact == tally.total() and tally.largest_error == 0.0 and magnitude >= 0.0 {
    not result or @bound is :count(:exact, _) | :share_of_elements(:exact, _)
  }

  match @bound {
    :count(category, most) => tally.count(category) > most
    :share_of_elements(category, share) =>
      i128(tally.count(category)) * whole > i128(tally.total()) * share
    :error(most) => tally.largest_error > most

    // Both products are exact: an F32 has 24 bits, a share has 27, and an F64 has room for 53.
    :share_of_magnitude(share) =>
      F64(tally.largest_error) * F64(whole) > F64(magnitude) * F64(share)
  }
}
