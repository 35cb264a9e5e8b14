// Checks decimals on long numbers, and at the largest counts and exponents allowed.
import fractions { Fraction }
import ../helpers/ratios { harmonic_sum, power_of }
import ./verdict { check }

fn check_harmonic_sum() {
  total = harmonic_sum(100_000)
  check("a long sum has its floor", total.to_fixed(20, :floor) == "12.09014612986342794736")
  check("it has its ceiling", total.to_fixed(20, :ceiling) == "12.09014612986342794737")
}

fn check_million_places() {
  seventh = Fraction.new(1, 7)
  text = seventh.to_fixed(1_000_000, :half_even)
  check(
    "1/7 is written to a million places",
    text.size == 1_000_002 and text.starts_with("0.142857") and text.ends_with("28571429"),
  )

  check("it reads back as rounded", Fraction.parse(text) == seventh.round(1_000_000, :half_even))
}

fn check_long_exponents() {
  check(
    "a long denominator has its exponent",
    power_of(3, 100_000).reciprocal().to_scientific(5, :half_even) == "7.4908e-47713",
  )

  large = power_of(10, 1_000_000)
  check("the largest exponent is read", Fraction.parse("1e1000000") == large)
  check("so is the smallest", Fraction.parse("1e-1000000") == large.reciprocal())

  tiny = Fraction.parse("-0.01e-1000000")
  check("an exponent is written beyond the limit", tiny.to_scientific(2, :up) == "-1.0e-1000002")
}

fn check_largest_counts() {
  (most, eighth) = (10_000_000, Fraction.new(1, 8))
  check("the most places are rounded to", eighth.round(most, :up) == eighth)
  check("so are the fewest", eighth.round(-most, :up) == power_of(10, most))
  check("the fewest places are written", eighth.to_fixed(-most, :up) == "1" + "0".repeat(most))

  third = Fraction.new(-1, 3)
  check("so are the most", third.to_fixed(most, :floor) == "-0.{"3".repeat(most - 1)}4")
  check("so are the most digits", third.to_scientific(most, :up) == "-3.{"3".repeat(most - 2)}4e-1")
}

fn main() {
  check_harmonic_sum()
  check_million_places()
  check_long_exponents()
  check_largest_counts()
}
