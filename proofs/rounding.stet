part of rounding

proof fn rounding_is_unique(found: Int, n: Int, d: Int, rounding: Round) {
  require d > 0, is_rounded_quotient(found, n, d, rounding)
  claim found == rounded_quotient(n, d, rounding)
}

// Comparing n/d with 10^exponent is the same as comparing them both times 10^places.
proof fn comparison_scales(n: Int, d: Int, exponent: Int, places: Int) {
  require exponent + places >= 0
  claim is_below(n, d, exponent)
    == (n * power(10, places) < d * power(10, -places) * power(10, exponent + places))

  if exponent < 0 {
    big.exponents_add(10, -exponent, exponent + places)
  } else if places < 0 {
    big.exponents_add(10, -places, exponent + places)
  } else {
    big.exponents_add(10, exponent, places)
  }
}

pub proof fn leading_exponent_is_unique(a: Int, b: Int, n: Int, d: Int) {
  require d > 0, is_leading_exponent(a, n, d), is_leading_exponent(b, n, d)
  claim a == b

  spec (low, high) = (min(a, b) + 1, max(a, b))
  if low <= high { comparison_scales(n, d, high, -low) }
}

// Rounding to `count` digits gives that many, or else the next power of ten.
pub proof fn units_have_digits(n: Int, d: Int, exponent: Int, count: Int, rounding: Round) {
  require d > 0, count > 0, is_leading_exponent(exponent, n.abs(), d)

  spec places = count - 1 - exponent
  spec units = units_in(n, d, places, rounding)
  claim if n == 0 { units == 0 } else { power(10, count - 1) <= units.abs() <= power(10, count) }

  comparison_scales(n.abs(), d, exponent, places)
  comparison_scales(n.abs(), d, exponent + 1, places)
  spec (above, below) = (n * power(10, places), d * power(10, -places))
  if n != 0 {
    stays_between(units, above, below, power(10, count - 1), power(10, count))
  }
}

proof fn stays_between(units: Int, n: Int, d: Int, low: Int, high: Int) {
  require -d < units * d - n < d, d * low <= n.abs() < d * high
  claim low <= units.abs() <= high
}
