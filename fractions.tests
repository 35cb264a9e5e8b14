import random { Rng }
import ./euclid/plain { any_nat, nat, plain_gcd }

// Whether a fraction has this value, in lowest terms and with a positive denominator.
fn Fraction.is_reduced_form_of(self, numerator: Integer, denominator: Integer) -> Bool {
  @numerator.mul(denominator) == numerator.mul(@denominator.to_integer())
    and not @denominator.is_zero()
    and plain_gcd(@numerator.magnitude, @denominator) == nat(1)
}

fn any_integer(edit rng: Rng, factor: Nat) -> Integer {
  Integer.from_sign_and_magnitude(rng.chance(0.5), any_nat(edit rng, rng.below(5)).mul(factor))
}

test "a new fraction is in lowest terms, with its sign on top" {
  expect "{Fraction.new(6, -8)}" == "-3/4"
  expect "{Fraction.new(-6, -3)}" == "2"
  expect Fraction.new(0, -5) == Fraction.from_int(0)
  expect "{Fraction.new(Int.min_value(), -1)}" == "9223372036854775808"
  expect "{Fraction.new(2, Int.min_value())}" == "-1/4611686018427387904"
  expect Fraction.new(each(0, 1), 0) fails DivisionByZero {}
}

test "long numbers are reduced, and read back as they print" (seed: u64) {
  var rng = random.new(seed)
  factor = any_nat(edit rng, rng.below(4)).add(nat(1))
  (numerator, denominator) = (any_integer(edit rng, factor), any_integer(edit rng, factor))
  if denominator.is_zero() {
    expect Fraction.from_integers(numerator, denominator) fails DivisionByZero {}
    return
  }

  x = Fraction.from_integers(numerator, denominator)
  expect x.is_reduced_form_of(numerator, denominator)
  expect Fraction.parse("{x}") == x
}

test "text is read as a whole number, a fraction or a decimal" {
  expect Fraction.parse("+007") == Fraction.from_int(7)
  expect Fraction.parse("-6/8") == Fraction.new(-3, 4)
  expect Fraction.parse("-1.250") == Fraction.new(-5, 4)
  expect Fraction.parse(".5") == Fraction.new(1, 2)
  expect Fraction.parse("5.") == Fraction.from_int(5)
  expect Fraction.parse("-0/3") == Fraction.from_int(0)
  expect Fraction.parse("1/0") fails DivisionByZero {}
}

test "other text is refused" {
  text =
    each("", "-", ".", "/", "1/", "/2", "1/-2", "--1", "1/2/3", "1.5/2", "1.2.3", " 1", "1e3", "½")
  expect Fraction.parse(text) fails NotAFraction {}
}

test "text may have any number of digits" {
  expect Fraction.parse("{"3".repeat(6000)}/{"9".repeat(6000)}") == Fraction.new(1, 3)
}
