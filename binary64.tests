import random
import ./euclid/plain { plain_gcd }
import ./float_bits { any_bits, values_around_tie }
import ./fractions { Fraction, NotFinite, TooLargeForFloat }
import ./helpers/nats { nat }
import ./helpers/ratios { power_of }

// The slow model. It halves or doubles the float, which is exact, until it's a whole number.
fn plain_value(x: F64) -> Fraction {
  var scaled = x, exponent = 0
  while scaled.abs() > 1e17 { (scaled, exponent) = (scaled / 2.0, exponent + 1) }
  while scaled != scaled.floor() { (scaled, exponent) = (scaled * 2.0, exponent - 1) }
  Fraction.from_int(scaled.to_int() else panic("it's small")).mul(power_of(2, exponent))
}

test "a float gives its exact value, and not that of its printed form" {
  expect "{Fraction.from_float(0.1)}" == "3602879701896397/36028797018963968"
  expect Fraction.from_float(0.1).closest(1000) == Fraction.new(1, 10)
  expect Fraction.from_float(-2.5) == Fraction.new(-5, 2)
  expect Fraction.from_float(F64.from_bits(1)) == power_of(2, -1074)
  expect Fraction.from_float(F64.max_value()) == power_of(2, 1024).sub(power_of(2, 971))
  expect Fraction.from_float(each(0.0, F64.from_bits(1 << 63))) == Fraction.from_int(0)
}

test "infinity and NaN are refused" {
  x = each(F64.infinity(), -F64.infinity(), 0.0 / 0.0)
  expect Fraction.from_float(x) fails NotFinite {}
}

test "a float's fraction agrees with the model, and is in lowest terms" (seed: u64, sign: Bool) {
  var rng = random.new(seed)
  x = F64.from_bits(
    any_bits(edit rng, exponent_bits: 11, fraction_bits: 52) | (u64(Int(sign)) << 63)
  )
  found = Fraction.from_float(x)
  expect found == plain_value(x)
  expect plain_gcd(found.numerator.magnitude, found.denominator) == nat(1)
}

test "a float is rounded once, however long the parts are" {
  (one, long) = (Fraction.from_int(1), power_of(10, 400))
  expect long.add(one).div(long.mul(Fraction.from_int(3))).to_float() == 1.0 / 3.0

  tie = power_of(2, 53).add(one)
  expect tie.to_float() == F64(1 << 53)
  expect tie.add(power_of(10, -400)).to_float() == F64((1 << 53) + 2)
}

test "zero is positive, and a value that rounds to zero keeps its sign" {
  expect Fraction.from_int(3).mul(power_of(2, -1076)).to_float().bits() == 1
  expect Fraction.from_int(0).to_float().bits() == 0

  tiny = power_of(each(2, 10), -1075)
  expect tiny.to_float().bits() == 0 and tiny.neg().to_float().bits() == 1 << 63
}

test "a value that would round to infinity is refused" {
  sign = each(1, -1)
  edge = power_of(2, 1024).sub(power_of(2, 970)).mul(Fraction.from_int(sign))
  expect edge.to_float() fails TooLargeForFloat {}
  expect edge.mul(edge).to_float() fails TooLargeForFloat {}
  expect edge.sub(Fraction.from_int(sign)).to_float() == F64(sign) * F64.max_value()
}

test "a 64-bit float has its own range and message" {
  expect Fraction.parse("-1e39").to_float() == -1e39
  expect Fraction.parse("1e400").to_float() fails TooLargeForFloat {}
  expect "{TooLargeForFloat {}}" == "the number is too large for a 64-bit float"
}

test "a finite float comes back from its fraction" (x: F64) {
  if x.is_finite() { expect Fraction.from_float(x).to_float() == x }
}

test "a value between two floats goes to the nearer, and a tie to the even one" (seed: u64) {
  var rng = random.new(seed)
  low = min(any_bits(edit rng, exponent_bits: 11, fraction_bits: 52), F64.max_value().bits() - 1)
  below = Fraction.from_float(F64.from_bits(low))
  above = Fraction.from_float(F64.from_bits(low + 1))
  for (x, bits) in values_around_tie(edit rng, low, below, above) {
    expect x.to_float().bits() == bits
    expect x.numerator.is_zero() or x.neg().to_float().bits() == bits + (1 << 63)
  }
}

test "a ratio of short numbers gives the float that dividing them does" (n: i32, d: u32) {
  expect Fraction.new(n, Int(d) + 1).to_float() == F64(n) / F64(Int(d) + 1)
}
