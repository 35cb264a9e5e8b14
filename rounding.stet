// Rounds a ratio at a decimal place. There's one exact division, so nothing is rounded twice.
import big { Integer, Nat }
import ./decimal { power_of_ten }

const digits_per_bit = F64(2).log10()

// Returns how many units of 10^-places there are in n/d, as a whole number.
pub fn rounded_units(n: Integer, d: Nat, places: Int, rounding: Round) -> Integer {
  require not d.is_zero()

  (above, below) = scaled(n.magnitude, d, places)
  dividend = Integer.from_sign_and_magnitude(n.negative, above)
  dividend.div_rounded(below.to_integer(), rounding) else panic("the divisor isn't 0")
}

// Returns the power of ten that the first significant digit of n/d stands for, or 0 if n is 0.
pub fn leading_exponent(n: Nat, d: Nat) -> Int {
  require not d.is_zero()

  if n.is_zero() { return 0 }

  // The lengths give a guess that's at most a step or two away, and exact comparisons decide.
  guess = F64(n.bit_length() - d.bit_length()) * digits_per_bit
  var exponent = guess.floor().to_int() else panic("it's less than a length")
  loop {
    if is_below_power_of_ten(n, d, exponent) {
      exponent -= 1
    } else if is_below_power_of_ten(n, d, exponent + 1) {
      return exponent
    } else {
      exponent += 1
    }
  }
}

fn is_below_power_of_ten(n: Nat, d: Nat, exponent: Int) -> Bool {
  (above, below) = scaled(n, d, -exponent)
  above.compare(below) < 0
}

// Returns the two parts of n/d times 10^exponent, with nothing canceled.
fn scaled(n: Nat, d: Nat, exponent: Int) -> (Nat, Nat) {
  scale = power_of_ten(exponent.abs())
  if exponent < 0 { (n, d.mul(scale)) } else { (n.mul(scale), d) }
}
