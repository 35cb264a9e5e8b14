import random { Rng }
import ./euclid/plain { plain_gcd }
import ./helpers/nats { any_nat, nat }
import ./helpers/ratios { harmonic_sum, power_of }

// Whether a fraction has this value, in lowest terms and with a positive denominator.
fn Fraction.is_reduced_form_of(self, numerator: Integer, denominator: Integer) -> Bool {
  @numerator.mul(denominator) == numerator.mul(@denominator.to_integer())
    and not @denominator.is_zero()
    and plain_gcd(@numerator.magnitude, @denominator) == nat(1)
}

fn any_integer(edit rng: Rng, factor: Nat) -> Integer {
  Integer.from_sign_and_magnitude(rng.chance(0.5), any_nat(edit rng, rng.below(5)).mul(factor))
}

test "a new fraction is in lowest terms, with its sign on top" {
  expect "{Fraction.new(6, -8)}" == "-3/4"
  expect "{Fraction.new(-6, -3)}" == "2"
  expect Fraction.new(0, -5) == Fraction.from_int(0)
  expect "{Fraction.new(Int.min_value(), -1)}" == "9223372036854775808"
  expect "{Fraction.new(2, Int.min_value())}" == "-1/4611686018427387904"
  expect Fraction.new(each(0, 1), 0) fails DivisionByZero {}
}

test "long numbers are reduced, and read back as they print" (seed: u64) {
  var rng = random.new(seed)
  factor = any_nat(edit rng, rng.below(4)).add(nat(1))
  (numerator, denominator) = (any_integer(edit rng, factor), any_integer(edit rng, factor))
  if denominator.is_zero() {
    expect Fraction.from_integers(numerator, denominator) fails DivisionByZero {}
    return
  }

  x = Fraction.from_integers(numerator, denominator)
  expect x.is_reduced_form_of(numerator, denominator)
  expect Fraction.parse("{x}") == x
}

test "text is read as a whole number, a fraction or a decimal" {
  expect Fraction.parse("+007") == Fraction.from_int(7)
  expect Fraction.parse("-6/8") == Fraction.new(-3, 4)
  expect Fraction.parse("-1.250") == Fraction.new(-5, 4)
  expect Fraction.parse(".5") == Fraction.new(1, 2)
  expect Fraction.parse("5.") == Fraction.from_int(5)
  expect Fraction.parse("-0/3") == Fraction.from_int(0)
  expect Fraction.parse("1/0") fails DivisionByZero {}
}

test "other text is refused" {
  text = each("", "-", ".", "/", "1/", "/2", "1/-2", "--1", "1/2/3", "1.5/2", "1.2.3", " 1", "½")
  expect Fraction.parse(text) fails NotAFraction {}
}

test "text may have any number of digits" {
  expect Fraction.parse("{"3".repeat(6000)}/{"9".repeat(6000)}") == Fraction.new(1, 3)
}

test "a whole number or a decimal may end in an exponent" {
  expect Fraction.parse("1e3") == Fraction.from_int(1000)
  expect Fraction.parse("1.25e-3") == Fraction.new(1, 800)
  expect Fraction.parse("-2.50E+3") == Fraction.from_int(-2500)
  expect Fraction.parse(".5e01") == Fraction.from_int(5)
  expect Fraction.parse("5.e-1") == Fraction.new(1, 2)
  expect Fraction.parse("-0e-7") == Fraction.from_int(0)
  expect Fraction.parse("+3e-0") == Fraction.from_int(3)
  expect Fraction.parse("3e-{"0".repeat(50)}2") == Fraction.new(3, 100)
}

test "an exponent only moves the point" (seed: u64) {
  var rng = random.new(seed)
  factor = nat(5).pow(rng.below(40)).shl(rng.below(40))
  digits = any_nat(edit rng, rng.below(3)).mul(factor)
  (text, exponent) = (digits.decimal(), rng.between(-150, 150))
  point = rng.below(text.size + 1)
  expect Fraction.parse("-{text[..point]}.{text[point..]}e{exponent}")
    == Fraction.parse("-{text}").mul(power_of(10, exponent - (text.size - point)))
}

test "a malformed exponent is refused" {
  text = each("1e", "e5", ".e5", "1e2.5", "1/2e3", "1e3/2", "1e+", "1e+-2", "1e2e3", "1e 2", "1e½")
  expect Fraction.parse(text) fails NotAFraction {}
}

test "malformed text is refused as that, whatever its exponent" {
  start = each("1x2e", "e", "-.e", "1.2.3e", "--1e", "1/0e", "1e1e", "1e9999999x")
  expect Fraction.parse(start + each("9999999", "-99999999999999999999")) fails NotAFraction {}
}

test "an exponent beyond the limit is refused, even on zero" {
  text = each(
    "1e1000001",
    "0e-1000001",
    "0.01e+1000001",
    "1e99999999999999999999",
    "1e-9223372036854775808",
    "1e18446744073709551617",
  )

  expect Fraction.parse(text) fails ExponentOutOfRange { limit: 1_000_000 }
  expect "{ExponentOutOfRange { limit: 1_000_000 }}"
    == "an exponent must be from -1,000,000 to 1,000,000"
}

// Two fractions whose parts share long factors in every way that arithmetic has to cancel.
fn related_fractions(edit rng: Rng) -> (Fraction, Fraction) {
  factors = List.filled_by(3, _ => any_nat(edit rng, rng.below(3)).add(nat(1)))
  parts =
    List.filled_by(4, _ => any_nat(edit rng, rng.below(3)).add(nat(1)).mul(factors[rng.below(3)]))
  (
    Fraction.from_integers(
      parts[0].to_integer().mul_int(rng.between(-3, 3)),
      parts[1].to_integer(),
    ),
    Fraction.from_integers(
      parts[2].to_integer().mul_int(rng.between(-3, 3)),
      parts[3].to_integer(),
    ),
  )
}

// The schoolbook formulas, which multiply first.
fn expect_schoolbook_results(x: Fraction, y: Fraction) {
  (a, b) = (x.numerator, x.denominator.to_integer())
  (c, d) = (y.numerator, y.denominator.to_integer())
  expect x.neg().is_reduced_form_of(a.neg(), b)
  expect x.add(y).is_reduced_form_of(a.mul(d).add(c.mul(b)), b.mul(d))
  expect x.sub(y).is_reduced_form_of(a.mul(d).sub(c.mul(b)), b.mul(d))
  expect x.mul(y).is_reduced_form_of(a.mul(c), b.mul(d))
  expect x.compare(y) == a.mul(d).compare(c.mul(b))
  if c.is_zero() {
    expect x.div(y) fails DivisionByZero {}
  } else {
    expect x.div(y).is_reduced_form_of(a.mul(d), b.mul(c))
  }
}

test "arithmetic is right for all small fractions" {
  for a in -4..=4 {
    for c in -4..=4 {
      for b in 1..=6 {
        for d in 1..=6 {
          expect_schoolbook_results(Fraction.new(a, b), Fraction.new(c, d))
        }
      }
    }
  }
}

test "arithmetic is right for parts of one word, up to the largest" (seed: u64) {
  var rng = random.new(seed)
  factor = 1 + (rng.next() >> (1 + rng.below(63)))
  parts = List.filled_by(4, _ => {
    word = max(rng.next() >> rng.below(64), 1)
    nat([word, u64.max_value() - word % 9, max(word / factor, 1) * factor][rng.below(3)])
  })

  [a, b, c, d] =
    parts.map(n => Integer.from_sign_and_magnitude(rng.chance(0.3), n)) else panic("there are four")
  expect_schoolbook_results(Fraction.from_integers(a, b), Fraction.from_integers(c, d))
}

test "a sum of one-word fractions may need a third word" {
  expect_schoolbook_results(
    Fraction.parse("18446744073709551615/18446744073709551614"),
    Fraction.parse("18446744073709551614/18446744073709551613"),
  )
}

test "arithmetic is right for long fractions with shared factors" (seed: u64) {
  var rng = random.new(seed)
  (x, y) = related_fractions(edit rng)
  expect_schoolbook_results(x, y)

  // These have to cancel long factors from the total too.
  expect x.add(y).sub(y) == x
  expect x.sub(x) == Fraction.from_int(0)
}

test "the 100th harmonic number" {
  expect "{harmonic_sum(100)}"
    == "14466636279520351160221518043104131447711/2788815009188499086581352357412492142272"
}

test "a reciprocal keeps its sign on top, and zero has none" {
  expect Fraction.new(-3, 4).reciprocal() == Fraction.new(-4, 3)
  expect "{Fraction.new(-1, 7).reciprocal()}" == "-7"
  expect Fraction.from_int(0).reciprocal() fails DivisionByZero {}
}

test "one value is one key of a Map, however it was made" {
  halves = [
    Fraction.new(-2, -4),
    Fraction.parse("0.50"),
    Fraction.parse("5e-1"),
    Fraction.from_float(0.5),
    Fraction.from_f32(0.5),
    Fraction.new(4, 9).round(1, :up),
  ]

  var counts = Map<Fraction, Int>()
  for half in halves { counts.increment(half) }
  expect counts.size == 1 and counts.get(Fraction.new(1, 2)) == 6
}

// The message that a call is refused with, or none if it succeeds.
fn refusal_of<E: Shown>(call: fn() -> Fraction fails E) -> Text? {
  _ = call() catch e { return "{e}" }
  none
}

test "a refusal says what was wrong" {
  expect refusal_of(() => Fraction.from_int(0).reciprocal()) == "can't divide by zero"
  expect refusal_of(() => Fraction.parse("0/0")) == "can't divide by zero"
  expect refusal_of(() => Fraction.parse("1/0x")) == "expected a number such as 7, -3/4 or 1.25"
  expect refusal_of(() => Fraction.from_int(2).closest(0))
    == "the limit on a denominator must be at least 1"
  expect refusal_of(() => Fraction.from_float(F64.infinity()))
    == "infinity and NaN aren't fractions"
  expect refusal_of(() => Fraction.from_f32(F32.infinity())) == "infinity and NaN aren't fractions"
}

test "rounding can carry an exponent past the limit, and that text is then refused" {
  text = Fraction.parse("9.995e1000000").to_scientific(3, :half_even)
  expect text == "1.00e1000001"
  expect refusal_of(() => Fraction.parse(text))
    == "an exponent must be from -1,000,000 to 1,000,000"
}
