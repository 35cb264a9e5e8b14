import random { Rng }
import ./euclid/plain { nat, plain_gcd }
import ./fractions { Fraction, NotFinite }
import ./rounding { power_of }

// The bits of a finite float that isn't negative, often at the edge of a power of two or the range.
fn any_bits(edit rng: Rng) -> u64 {
  exponent = [0, 1, 2046, rng.between(1020, 1080), rng.below(2047)][rng.below(5)]
  fraction = [0, 1, (1 << 52) - 1, rng.below(1 << 52), rng.below(1 << rng.below(52))][rng.below(5)]
  u64(exponent * (1 << 52) + fraction)
}

// The slow model. It halves or doubles the float, which is exact, until it's a whole number.
fn plain_value(x: F64) -> Fraction {
  var scaled = x, exponent = 0
  while scaled.abs() > 1e17 { (scaled, exponent) = (scaled / 2.0, exponent + 1) }
  while scaled != scaled.floor() { (scaled, exponent) = (scaled * 2.0, exponent - 1) }
  Fraction.from_int(scaled.to_int() else panic("it's small")).mul(power_of(2, exponent))
}

test "a float gives its exact value, and not that of its printed form" {
  expect "{Fraction.from_float(0.1)}" == "3602879701896397/36028797018963968"
  expect Fraction.from_float(0.1).closest(1000) == Fraction.new(1, 10)
  expect Fraction.from_float(-2.5) == Fraction.new(-5, 2)
  expect Fraction.from_float(F64.from_bits(1)) == power_of(2, -1074)
  expect Fraction.from_float(F64.max_value()) == power_of(2, 1024).sub(power_of(2, 971))
  expect Fraction.from_float(each(0.0, F64.from_bits(1 << 63))) == Fraction.from_int(0)
}

test "infinity and NaN are refused" {
  x = each(F64.infinity(), -F64.infinity(), 0.0 / 0.0)
  expect Fraction.from_float(x) fails NotFinite {}
}

test "a float's fraction agrees with the model, and is in lowest terms" (seed: u64, sign: Bool) {
  var rng = random.new(seed)
  x = F64.from_bits(any_bits(edit rng) | (u64(Int(sign)) << 63))
  found = Fraction.from_float(x)
  expect found == plain_value(x)
  expect plain_gcd(found.numerator.magnitude, found.denominator) == nat(1)
}
