// Rounds a ratio at a decimal place. There's one exact division, so nothing is rounded twice.
part proofs/rounding

import big { Integer, Nat, is_rounded_quotient, power }
import ./powers { power_of_ten }

const digits_per_bit = F64(2).log10()

// Returns how many units of 10^-places there are in n/d, as a whole number.
pub fn rounded_units(n: Integer, d: Nat, places: Int, rounding: Round) -> Integer {
  claim result.value() == units_in(n.value(), d.value(), places, rounding)

  require not d.is_zero()

  (above, below) = scaled(n.magnitude, d, places)
  (dividend, divisor) = (Integer.from_sign_and_magnitude(n.negative, above), below.to_integer())
  units = dividend.div_rounded(divisor, rounding) else panic("the divisor isn't 0")
  proof rounding_is_unique(units.value(), dividend.value(), divisor.value(), rounding)
  units
}

// Returns the power of ten that the first significant digit of n/d stands for, or 0 if n is 0.
pub fn leading_exponent(n: Nat, d: Nat) -> Int {
  claim is_leading_exponent(result, n.value(), d.value())

  require not d.is_zero()

  if n.is_zero() { return 0 }

  // The lengths give a guess that's at most a step or two away, and exact comparisons decide.
  guess = F64(n.bit_length() - d.bit_length()) * digits_per_bit
  var exponent = guess.floor().to_int() else panic("it's less than a length")
  loop {
    if is_below_power_of_ten(n, d, exponent) {
      exponent -= 1
    } else if is_below_power_of_ten(n, d, exponent + 1) {
      return exponent
    } else {
      exponent += 1
    }
  }
}

fn is_below_power_of_ten(n: Nat, d: Nat, exponent: Int) -> Bool {
  claim result == is_below(n.value(), d.value(), exponent)

  (above, below) = scaled(n, d, -exponent)
  above.compare(below) < 0
}

// Returns the two parts of n/d times 10^exponent, with nothing canceled.
fn scaled(n: Nat, d: Nat, exponent: Int) -> (Nat, Nat) {
  claim result.0.value() == n.value() * power(10, exponent)
  claim result.1.value() == d.value() * power(10, -exponent)

  scale = power_of_ten(exponent.abs())
  if exponent < 0 { (n, d.mul(scale)) } else { (n.mul(scale), d) }
}

// The claims above are written in terms of these definitions, which are never compiled. A `power`
// is 1 if its exponent is negative, so 10^e is always power(10, e) / power(10, -e).

pub spec fn units_in(n: Int, d: Int, places: Int, rounding: Round) -> Int {
  rounded_quotient(n * power(10, places), d * power(10, -places), rounding)
}

pub spec fn is_leading_exponent(exponent: Int, n: Int, d: Int) -> Bool {
  if n == 0 {
    exponent == 0
  } else {
    is_below(n, d, exponent + 1) and not is_below(n, d, exponent)
  }
}

// Whether n/d is less than 10^exponent.
spec fn is_below(n: Int, d: Int, exponent: Int) -> Bool {
  n * power(10, -exponent) < d * power(10, exponent)
}

spec fn rounded_quotient(n: Int, d: Int, rounding: Round) -> Int {
  opaque

  claim if d > 0 { is_rounded_quotient(result, n, d, rounding) }

  if d <= 0 { return 0 }
  below = n.floor_div(d)
  if is_rounded_quotient(below, n, d, rounding) { below } else { below + 1 }
}
