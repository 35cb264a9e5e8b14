// Rounds a ratio at a decimal place. There's one exact division, so nothing is rounded twice.
import big { Integer, Nat }
import ./decimal { power_of_ten }

// Returns how many units of 10^-places there are in n/d, as a whole number.
pub fn rounded_units(n: Integer, d: Nat, places: Int, rounding: Round) -> Integer {
  require not d.is_zero()

  (above, below) = scaled(n.magnitude, d, places)
  dividend = Integer.from_sign_and_magnitude(n.negative, above)
  dividend.div_rounded(below.to_integer(), rounding) else panic("the divisor isn't 0")
}

// Returns the two parts of n/d times 10^exponent, with nothing canceled.
fn scaled(n: Nat, d: Nat, exponent: Int) -> (Nat, Nat) {
  scale = power_of_ten(exponent.abs())
  if exponent < 0 { (n, d.mul(scale)) } else { (n.mul(scale), d) }
}
