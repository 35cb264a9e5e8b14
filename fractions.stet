// Exact fractions of unlimited size.
//
//     third = Fraction.new(2, 6)
//     text = "{third.add(Fraction.parse("0.5"))}"  // "5/6"

pub module

import big { Integer, Nat }
import system
import ./closest { closest_ratio }
import ./euclid/lehmer
import ./order

// A fraction in lowest terms, with a positive denominator. Each number has just one such form, so
// `==` compares values, and a Fraction can be the key of a Map.
pub type Fraction { pub readonly numerator: Integer, pub readonly denominator: Nat }
  claim @denominator.value() > 0

Fraction is Equal

// Prints as "-3/4", or as "7" if the denominator is 1.
Fraction is Shown {
  fn text(self) -> Text {
    if is_one(@denominator) { "{@numerator}" } else { "{@numerator}/{@denominator}" }
  }
}

pub data DivisionByZero {}

DivisionByZero is Shown {
  fn text(self) -> Text { "can't divide by zero" }
}

pub data NotAFraction {}

NotAFraction is Shown {
  fn text(self) -> Text { "expected a number such as 7, -3/4 or 1.25" }
}

pub data LimitBelowOne {}

LimitBelowOne is Shown {
  fn text(self) -> Text { "the limit on a denominator must be at least 1" }
}

pub fn Fraction.from_int(n: Int) -> Fraction {
  Fraction { numerator: Integer.from_int(n), denominator: Nat.from_u64(1) }
}

pub fn Fraction.new(numerator: Int, denominator: Int) -> Fraction fails DivisionByZero {
  Fraction.from_integers(Integer.from_int(numerator), Integer.from_int(denominator))
}

pub fn Fraction.from_integers(numerator: Integer, denominator: Integer) -> Fraction
    fails DivisionByZero {
  if denominator.is_zero() { fail DivisionByZero {} }
  in_lowest_terms(
    numerator.negative != denominator.negative,
    numerator.magnitude,
    denominator.magnitude,
  )
}

// Reads "7", "-3/4" or "1.25", with any number of digits. The time grows faster than the text's
// size, so limit text that comes from outside.
pub fn Fraction.parse(text: Str) -> Fraction fails NotAFraction | DivisionByZero {
  is_negative = text.starts_with("-")
  unsigned = if is_negative or text.starts_with("+") { text[1..] } else { text }

  if unsigned.cut('/') is (above, some(below)) {
    (numerator, denominator) = (parse_digits(above), parse_digits(below))
    if denominator.is_zero() { fail DivisionByZero {} }
    in_lowest_terms(is_negative, numerator, denominator)
  } else if unsigned.cut('.') is (whole, some(places)) {
    in_lowest_terms(is_negative, parse_digits(whole + places), Nat.from_u64(10).pow(places.size))
  } else {
    in_lowest_terms(is_negative, parse_digits(unsigned), Nat.from_u64(1))
  }
}

pub fn Fraction.neg(self) -> Fraction {
  Fraction { numerator: @numerator.neg(), denominator: @denominator }
}

pub fn Fraction.add(self, other: Fraction) -> Fraction {
  sum(self, other.numerator.negative, other.numerator.magnitude, other.denominator)
}

pub fn Fraction.sub(self, other: Fraction) -> Fraction {
  sum(self, not other.numerator.negative, other.numerator.magnitude, other.denominator)
}

pub fn Fraction.mul(self, other: Fraction) -> Fraction {
  product(self, other.numerator.negative, other.numerator.magnitude, other.denominator)
}

pub fn Fraction.div(self, divisor: Fraction) -> Fraction fails DivisionByZero {
  if divisor.numerator.is_zero() { fail DivisionByZero {} }
  product(self, divisor.numerator.negative, divisor.denominator, divisor.numerator.magnitude)
}

// Returns -1, 0 or 1, as this fraction is less than, equal to or greater than the other.
pub fn Fraction.compare(self, other: Fraction) -> Int {
  (sign, other_sign) = (@numerator.sign(), other.numerator.sign())
  if sign != other_sign or sign == 0 { return (sign - other_sign).sign() }

  sign * order.compare_ratios(
    @numerator.magnitude, @denominator, other.numerator.magnitude, other.denominator,
  )
}

// Returns the closest fraction whose denominator is at most `max_denominator`. Of two that are
// equally close, it's the one with the smaller denominator, or else the one nearer to zero.
pub fn Fraction.closest(self, max_denominator: Int) -> Fraction fails LimitBelowOne {
  if max_denominator < 1 { fail LimitBelowOne {} }
  @closest_big(Nat.from_u64(u64(max_denominator)))
}

// The same as `closest`, for a limit of any size.
pub fn Fraction.closest_big(self, max_denominator: Nat) -> Fraction fails LimitBelowOne {
  if max_denominator.is_zero() { fail LimitBelowOne {} }
  if @denominator.compare(max_denominator) <= 0 { return self }

  (magnitude, denominator) = closest_ratio(@numerator.magnitude, @denominator, max_denominator)
  Fraction { numerator: signed(@numerator.negative, magnitude), denominator }
}

// Returns the greatest common divisor, by Lehmer's algorithm. If one number is 0, that's the other.
pub fn gcd(a: Nat, b: Nat) -> Nat { lehmer.gcd(a, b) }

fn parse_digits(digits: Str) -> Nat fails NotAFraction {
  Nat.parse_decimal(digits, system.no_limit) else fail NotAFraction {}
}

fn in_lowest_terms(is_negative: Bool, numerator: Nat, denominator: Nat) -> Fraction {
  require not denominator.is_zero()

  common = gcd(numerator, denominator)
  Fraction {
    numerator: signed(is_negative, cancel(numerator, common)),
    denominator: cancel(denominator, common),
  }
}

// Adds a fraction that's given as its parts, in lowest terms. This is Henrici's method (Knuth,
// 4.5.1): the factor that the denominators share is canceled before anything is multiplied, and
// the total can then only have factors in common with that one.
fn sum(x: Fraction, is_negative: Bool, numerator: Nat, denominator: Nat) -> Fraction {
  common = gcd(x.denominator, denominator)
  x_rest = cancel(x.denominator, common)
  left = signed(x.numerator.negative, times_canceled(x.numerator.magnitude, denominator, common))
  total = left.add(signed(is_negative, numerator.mul(x_rest)))

  still_common = gcd(total.magnitude, common)
  Fraction {
    numerator: signed(total.negative, cancel(total.magnitude, still_common)),
    denominator: times_canceled(x_rest, denominator, still_common),
  }
}

// Multiplies by a fraction that's given as its parts, in lowest terms. Each numerator is canceled
// against the other's denominator first, so the products are no longer than the answer.
fn product(x: Fraction, is_negative: Bool, numerator: Nat, denominator: Nat) -> Fraction {
  down = gcd(x.numerator.magnitude, denominator)
  up = gcd(x.denominator, numerator)
  magnitude = times_canceled(cancel(x.numerator.magnitude, down), numerator, up)
  Fraction {
    numerator: signed(x.numerator.negative != is_negative, magnitude),
    denominator: times_canceled(cancel(x.denominator, up), denominator, down),
  }
}

// Returns a (b / factor), without copying b in the usual case that there's nothing to cancel.
fn times_canceled(a: Nat, b: Nat, factor: Nat) -> Nat {
  if is_one(factor) { a.mul(b) } else { a.mul(cancel(b, factor)) }
}

fn cancel(n: Nat, factor: Nat) -> Nat {
  if is_one(factor) { return n }
  match n.div_rem(factor) {
    some(division) if division.remainder.is_zero() => division.quotient
    else => panic("a common divisor didn't divide its number")
  }
}

fn signed(is_negative: Bool, take magnitude: Nat) -> Integer {
  Integer.from_sign_and_magnitude(is_negative, magnitude)
}

fn is_one(n: Nat) -> Bool { n.limbs.size == 1 and n.limbs[0] == 1 }
