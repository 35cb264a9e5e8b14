// Exact fractions of unlimited size.
//
//     third = Fraction.new(2, 6)
//     text = "{third.add(Fraction.parse("0.5"))}"  // "5/6"

pub module

import big { Integer, Nat }
import system
import ./arithmetic/product { product }
import ./arithmetic/quotient { divide }
import ./closest { closest_ratio }
import ./euclid/lehmer
import ./order

// A fraction in lowest terms, with a positive denominator. Each number has just one such form, so
// `==` compares values, and a Fraction can be the key of a Map.
pub type Fraction { pub readonly numerator: Integer, pub readonly denominator: Nat }
  claim @denominator.value() > 0
  tested claim euclid_gcd(@numerator.magnitude.value(), @denominator.value()) == 1

Fraction is Equal

// Prints as "-3/4", or as "7" if the denominator is 1.
Fraction is Shown {
  fn text(self) -> Text {
    if is_one(@denominator) { "{@numerator}" } else { "{@numerator}/{@denominator}" }
  }
}

pub data DivisionByZero {}

DivisionByZero is Shown {
  fn text(self) -> Text { "can't divide by zero" }
}

pub data NotAFraction {}

NotAFraction is Shown {
  fn text(self) -> Text { "expected a number such as 7, -3/4 or 1.25" }
}

pub data LimitBelowOne {}

LimitBelowOne is Shown {
  fn text(self) -> Text { "the limit on a denominator must be at least 1" }
}

pub fn Fraction.from_int(n: Int) -> Fraction {
  claim result.has_value(n, 1)

  Fraction { numerator: Integer.from_int(n), denominator: Nat.from_u64(1) }
}

pub fn Fraction.new(numerator: Int, denominator: Int) -> Fraction fails DivisionByZero {
  claim fails == (denominator == 0)
  claim if succeeds { result.has_value(numerator, denominator) }

  if denominator == 0 { fail DivisionByZero {} }
  (above, below) = (Integer.from_int(numerator), Integer.from_int(denominator))
  in_lowest_terms(above.negative != below.negative, above.magnitude, below.magnitude)
}

pub fn Fraction.from_integers(numerator: Integer, denominator: Integer) -> Fraction
    fails DivisionByZero {
  claim fails == (denominator.value() == 0)
  claim if succeeds { result.has_value(numerator.value(), denominator.value()) }

  if denominator.is_zero() { fail DivisionByZero {} }
  in_lowest_terms(
    numerator.negative != denominator.negative,
    numerator.magnitude,
    denominator.magnitude,
  )
}

// Reads "7", "-3/4" or "1.25", with any number of digits. The time grows faster than the text's
// size, so limit text that comes from outside.
pub fn Fraction.parse(text: Str) -> Fraction fails NotAFraction | DivisionByZero {
  is_negative = text.starts_with("-")
  unsigned = if is_negative or text.starts_with("+") { text[1..] } else { text }

  if unsigned.cut('/') is (above, some(below)) {
    (numerator, denominator) = (parse_digits(above), parse_digits(below))
    if denominator.is_zero() { fail DivisionByZero {} }
    in_lowest_terms(is_negative, numerator, denominator)
  } else if unsigned.cut('.') is (whole, some(places)) {
    in_lowest_terms(is_negative, parse_digits(whole + places), Nat.from_u64(10).pow(places.size))
  } else {
    in_lowest_terms(is_negative, parse_digits(unsigned), Nat.from_u64(1))
  }
}

pub fn Fraction.neg(self) -> Fraction {
  claim result.has_value(-@top(), @bottom())

  Fraction { numerator: @numerator.neg(), denominator: @denominator }
}

pub fn Fraction.reciprocal(self) -> Fraction fails DivisionByZero {
  claim fails == (@top() == 0)
  claim if succeeds { result.has_value(@bottom(), @top()) }

  if @numerator.is_zero() { fail DivisionByZero {} }
  Fraction {
    numerator: signed(@numerator.negative, @denominator),
    denominator: @numerator.magnitude,
  }
}

pub fn Fraction.add(self, other: Fraction) -> Fraction {
  claim result.has_value(
    @top() * other.bottom() + other.top() * @bottom(),
    @bottom() * other.bottom(),
  )

  // This is Henrici's method (Knuth, 4.5.1). The factor that the denominators share is canceled
  // before anything is multiplied, and only that factor can then have any in common with the total.
  common = gcd(@denominator, other.denominator)
  rest = cancel(@denominator, common)
  left =
    signed(@numerator.negative, times_canceled(@numerator.magnitude, other.denominator, common))
  right = signed(other.numerator.negative, product(other.numerator.magnitude, rest))
  total = left.add(right)

  still_common = gcd(total.magnitude, common)
  numerator = signed(total.negative, cancel(total.magnitude, still_common))
  denominator = times_canceled(rest, other.denominator, still_common)
  prove left.value() * common.value() == @top() * other.bottom()
  prove numerator.value() * still_common.value() == total.value()
  proof canceling_keeps_value(
    numerator.value(),
    denominator.value(),
    still_common.value() * common.value(),
    @top() * other.bottom() + other.top() * @bottom(),
    @bottom() * other.bottom(),
  )

  Fraction { numerator, denominator }
}

pub fn Fraction.sub(self, other: Fraction) -> Fraction {
  claim result.has_value(
    @top() * other.bottom() - other.top() * @bottom(),
    @bottom() * other.bottom(),
  )

  @add(other.neg())
}

pub fn Fraction.mul(self, other: Fraction) -> Fraction {
  claim result.has_value(@top() * other.top(), @bottom() * other.bottom())

  // Each numerator is canceled against the other's denominator first, so the products are no longer
  // than the answer.
  down = gcd(@numerator.magnitude, other.denominator)
  up = gcd(@denominator, other.numerator.magnitude)
  magnitude = times_canceled(cancel(@numerator.magnitude, down), other.numerator.magnitude, up)
  Fraction {
    numerator: signed(@numerator.negative != other.numerator.negative, magnitude),
    denominator: times_canceled(cancel(@denominator, up), other.denominator, down),
  }
}

pub fn Fraction.div(self, divisor: Fraction) -> Fraction fails DivisionByZero {
  claim fails == (divisor.top() == 0)
  claim if succeeds {
    result.has_value(@top() * divisor.bottom(), @bottom() * divisor.top())
  }

  @mul(divisor.reciprocal())
}

// Returns -1, 0 or 1, as this fraction is less than, equal to or greater than the other.
pub fn Fraction.compare(self, other: Fraction) -> Int {
  tested claim result == sign_of(@top() * other.bottom() - other.top() * @bottom())

  (sign, other_sign) = (@numerator.sign(), other.numerator.sign())
  if sign != other_sign or sign == 0 { return (sign - other_sign).sign() }

  sign * order.compare_ratios(
    @numerator.magnitude, @denominator, other.numerator.magnitude, other.denominator,
  )
}

// Returns the closest fraction whose denominator is at most `max_denominator`. Of two that are
// equally close, it's the one with the smaller denominator, or else the one nearer to zero.
pub fn Fraction.closest(self, max_denominator: Int) -> Fraction fails LimitBelowOne {
  if max_denominator < 1 { fail LimitBelowOne {} }
  @closest_big(Nat.from_u64(u64(max_denominator)))
}

// The same as `closest`, for a limit of any size.
pub fn Fraction.closest_big(self, max_denominator: Nat) -> Fraction fails LimitBelowOne {
  tested claim fails == (max_denominator.value() == 0)
  tested claim if succeeds { result.bottom() <= max_denominator.value() }

  // A test can't try every denominator of a long limit, so this is about the largest 20.
  tested claim if succeeds {
    every below in 0..20 {
      max_denominator.value() <= below
        or not @has_closer_than(result, max_denominator.value() - below)
    }
  }

  if max_denominator.is_zero() { fail LimitBelowOne {} }
  if @denominator.compare(max_denominator) <= 0 { return self }

  (magnitude, denominator) = closest_ratio(@numerator.magnitude, @denominator, max_denominator)
  Fraction { numerator: signed(@numerator.negative, magnitude), denominator }
}

// Returns the greatest common divisor, by Lehmer's algorithm. If one number is 0, that's the other.
pub fn gcd(a: Nat, b: Nat) -> Nat {
  tested claim result.value() == euclid_gcd(a.value(), b.value())

  lehmer.gcd(a, b)
}

fn parse_digits(digits: Str) -> Nat fails NotAFraction {
  Nat.parse_decimal(digits, system.no_limit) else fail NotAFraction {}
}

fn in_lowest_terms(is_negative: Bool, numerator: Nat, denominator: Nat) -> Fraction {
  claim result.has_value(with_sign(is_negative, numerator), denominator.value())

  require not denominator.is_zero()

  common = gcd(numerator, denominator)
  Fraction {
    numerator: signed(is_negative, cancel(numerator, common)),
    denominator: cancel(denominator, common),
  }
}

// Returns a (b / factor), without copying b in the usual case that there's nothing to cancel.
fn times_canceled(a: Nat, b: Nat, factor: Nat) -> Nat {
  claim result.value() * factor.value() == a.value() * b.value() and factor.value() > 0

  if is_one(factor) { product(a, b) } else { product(a, cancel(b, factor)) }
}

fn cancel(n: Nat, factor: Nat) -> Nat {
  claim result.value() * factor.value() == n.value() and factor.value() > 0

  if is_one(factor) { return n }
  division = divide(n, factor)
  if not division.remainder.is_zero() { panic("a common divisor didn't divide its number") }
  division.quotient
}

fn signed(is_negative: Bool, take magnitude: Nat) -> Integer {
  Integer.from_sign_and_magnitude(is_negative, magnitude)
}

fn is_one(n: Nat) -> Bool {
  claim if result { n.value() == 1 }

  n.limbs.size == 1 and n.limbs[0] == 1
}

// The claims above are written in terms of these definitions, which are never compiled.

pub spec fn Fraction.top(self) -> Int { @numerator.value() }
pub spec fn Fraction.bottom(self) -> Int { @denominator.value() }

// Whether the fraction equals n/d.
pub spec fn Fraction.has_value(self, n: Int, d: Int) -> Bool { @top() * d == n * @bottom() }

// Whether either of the fractions with this denominator that lie next to this one is closer to it.
pub spec fn Fraction.has_closer_than(self, found: Fraction, denominator: Int) -> Bool {
  past = (@top() * denominator).floor_mod(@bottom())
  error = (@top() * found.bottom() - found.top() * @bottom()).abs()
  min(past, @bottom() - past) * found.bottom() < error * denominator
}

pub spec fn sign_of(n: Int) -> Int {
  if n < 0 { -1 } else if n == 0 { 0 } else { 1 }
}

spec fn with_sign(is_negative: Bool, n: Nat) -> Int {
  if is_negative { -n.value() } else { n.value() }
}

pub spec fn euclid_gcd(a: Int, b: Int) -> Int {
  decreases max(b, 0)

  if b <= 0 { a } else { euclid_gcd(b, a % b) }
}

proof fn canceling_keeps_value(n: Int, d: Int, factor: Int, whole_n: Int, whole_d: Int) {
  require n * factor == whole_n, d * factor == whole_d
  claim n * whole_d == whole_n * d
}
