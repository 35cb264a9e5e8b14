// Checks `to_float` and `to_f32` on long numbers.
import fractions { Fraction }
import ../helpers/ratios { harmonic_sum, power_of }
import ./verdict { check }

fn check_harmonic_sum() {
  total = harmonic_sum(100_000)
  check("a long sum has its float", total.to_float() == 12.090146129863427)
  check("it has its 32-bit float", total.to_f32() == 12.090146)
}

fn check_long_exponent() {
  tiny = Fraction.parse("-0.01e-1000000")
  check("a tiny negative number's float is negative zero", tiny.to_float().bits() == 1 << 63)
}

fn check_long_f32s() {
  (large, tie) = (power_of(10, 1_000_000), Fraction.from_int(16_777_217))
  hair = large.reciprocal()
  check("a hair above a tie goes up at 32 bits", tie.add(hair).to_f32() == 16_777_218.0)
  check("a hair below it goes down", tie.sub(hair).to_f32() == 16_777_216.0)
  check("a negative hair is negative zero", hair.neg().to_f32().bits() == 1 << 31)
  check("a long whole number is too large", not fits_f32(large))
}

fn fits_f32(x: Fraction) -> Bool {
  _ = x.to_f32() catch _ { return false }
  true
}

fn main() {
  check_harmonic_sum()
  check_long_exponent()
  check_long_f32s()
}
