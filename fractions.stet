// Exact fractions of unlimited size.
//
//     third = Fraction.new(2, 6)
//     text = "{third.add(Fraction.parse("0.5"))}"  // "5/6"
//
// This file has the public calls and their claims. Its parts have the failures, the longer code,
// and the terms that the claims are written in.

pub module

part failures, read_text, sums_and_products, text_syntax, vocabulary
part proofs/fractions, proofs/read_text

import big { Integer, Nat, limbs_value, power }
import ./binary32
import ./binary64
import ./cancel { canceled, is_one, lowest_terms }
import ./closest { closest_ratio }
import ./euclid/divisors { are_coprime }
import ./euclid/lehmer
import ./trusted
import ./neighbors
import ./write_text
import ./order
import ./ratio { Ratio, ratio_of, with_sign }
import ./rounding {
  is_leading_exponent, leading_exponent, leading_exponent_is_unique, rounded_units,
  units_have_digits, units_in,
}

// The most that a caller may round to. Places can be on either side of the point.
const max_places = 10_000_000
const max_significant_digits = 10_000_000

// A fraction in lowest terms, with a positive denominator. Each number has just one such form, so
// `==` compares values, and a Fraction can be the key of a Map.
pub type Fraction { pub readonly numerator: Integer, pub readonly denominator: Nat }
  claim @denominator.value() > 0
  claim if floats_are_exact() {
    euclid_gcd(@numerator.magnitude.value(), @denominator.value()) == 1
  }

Fraction is Equal

// Prints as "-3/4", or as "7" if the denominator is 1.
Fraction is Shown {
  fn text(self) -> Text {
    if is_one(@denominator) { "{@numerator}" } else { "{@numerator}/{@denominator}" }
  }
}

pub fn Fraction.from_int(n: Int) -> Fraction {
  claim result.has_value(n, 1)

  Fraction { numerator: Integer.from_int(n), denominator: Nat.from_u64(1) }
}

pub fn Fraction.new(numerator: Int, denominator: Int) -> Fraction fails DivisionByZero {
  claim fails == (denominator == 0)
  claim if succeeds {
    result.has_value(numerator, denominator) and result.is_in_lowest_terms()
  }

  if denominator == 0 { fail DivisionByZero {} }
  (above, below) = (Integer.from_int(numerator), Integer.from_int(denominator))
  in_lowest_terms(above.negative != below.negative, above.magnitude, below.magnitude)
}

pub fn Fraction.from_integers(numerator: Integer, denominator: Integer) -> Fraction
    fails DivisionByZero {
  claim fails == (denominator.value() == 0)
  claim if succeeds and floats_are_exact() {
    result.has_value(numerator.value(), denominator.value())
  }

  if denominator.is_zero() { fail DivisionByZero {} }
  in_lowest_terms(
    numerator.negative != denominator.negative,
    numerator.magnitude,
    denominator.magnitude,
  )
}

// Returns the float's exact value, which for 0.1 is a little more than 1/10.
pub fn Fraction.from_float(x: F64) -> Fraction fails NotFinite {
  claim succeeds == x.is_finite()
  claim if succeeds and floats_are_exact() {
    result.has_value(binary64.signed_size(x), power(2, 1074))
  }

  if not x.is_finite() { fail NotFinite {} }
  (numerator, denominator) = binary64.parts_of(x)
  in_lowest_terms(x < 0.0, numerator, denominator)
}

// The same as `from_float`, for a 32-bit float.
pub fn Fraction.from_f32(x: F32) -> Fraction fails NotFinite {
  claim succeeds == x.is_finite()
  claim if succeeds and floats_are_exact() {
    result.has_value(binary32.signed_size(x), power(2, 149))
  }

  if not x.is_finite() { fail NotFinite {} }
  (numerator, denominator) = binary32.parts_of(x)
  in_lowest_terms(x < 0.0, numerator, denominator)
}

// Reads "7", "-3/4", "1.25" or "1.25e-3", with any number of digits. The time grows faster than the
// text's size, so limit text that comes from outside.
pub fn Fraction.parse(text: Str) -> Fraction
    fails NotAFraction | DivisionByZero | ExponentOutOfRange {
  claim match written_parts(text) {
    none => fails NotAFraction
    some((_, 0)) => fails DivisionByZero
    some(_) if written_exponent(text).abs() > 1_000_000 => fails ExponentOutOfRange
    some(_) => succeeds
  }

  claim if succeeds and floats_are_exact() and written_parts(text) is some((n, d)) {
    result.has_value(n, d)
  }

  read_fraction(text)
}

pub fn Fraction.neg(self) -> Fraction {
  claim result.has_value(-@top(), @bottom())

  Fraction { numerator: @numerator.neg(), denominator: @denominator }
}

pub fn Fraction.reciprocal(self) -> Fraction fails DivisionByZero {
  claim fails == (@top() == 0)
  claim if succeeds { result.has_value(@bottom(), @top()) }

  if @numerator.is_zero() { fail DivisionByZero {} }
  proof divisors.gcd_step(@top().abs(), @bottom(), 0)
  Fraction {
    numerator: signed(@numerator.negative, @denominator),
    denominator: @numerator.magnitude,
  }
}

pub fn Fraction.add(self, other: Fraction) -> Fraction {
  claim if floats_are_exact() {
    result.has_value(@top() * other.bottom() + other.top() * @bottom(), @bottom() * other.bottom())
  }

  sum(self, other, subtracts: false)
}

pub fn Fraction.sub(self, other: Fraction) -> Fraction {
  claim if floats_are_exact() {
    result.has_value(@top() * other.bottom() - other.top() * @bottom(), @bottom() * other.bottom())
  }

  sum(self, other, subtracts: true)
}

pub fn Fraction.mul(self, other: Fraction) -> Fraction {
  claim if floats_are_exact() {
    result.has_value(@top() * other.top(), @bottom() * other.bottom())
  }

  times(self, other, divides: false)
}

pub fn Fraction.div(self, divisor: Fraction) -> Fraction fails DivisionByZero {
  claim fails == (divisor.top() == 0)
  claim if succeeds and floats_are_exact() {
    result.has_value(@top() * divisor.bottom(), @bottom() * divisor.top())
  }

  if divisor.numerator.is_zero() { fail DivisionByZero {} }
  times(self, divisor, divides: true)
}

// Returns -1, 0 or 1, as this fraction is less than, equal to or greater than the other.
pub fn Fraction.compare(self, other: Fraction) -> Int {
  claim if floats_are_exact() {
    result == sign_of(@top() * other.bottom() - other.top() * @bottom())
  }

  (sign, other_sign) = (@numerator.sign(), other.numerator.sign())
  if sign != other_sign or sign == 0 { return (sign - other_sign).sign() }

  sign * order.compare_ratios(
    @numerator.magnitude, @denominator, other.numerator.magnitude, other.denominator,
  )
}

// Returns the closest fraction whose denominator is at most `max_denominator`. Of two that are
// equally close, it's the one with the smaller denominator, or else the one nearer to zero.
pub fn Fraction.closest(self, max_denominator: Int) -> Fraction fails LimitBelowOne {
  claim fails == (max_denominator < 1)
  claim if succeeds and floats_are_exact() { result.is_closest_to(self, max_denominator) }

  if max_denominator < 1 { fail LimitBelowOne {} }
  @closest_big(Nat.from_u64(u64(max_denominator)))
}

// The same as `closest`, for a limit of any size.
pub fn Fraction.closest_big(self, max_denominator: Nat) -> Fraction fails LimitBelowOne {
  claim fails == (max_denominator.value() == 0)
  claim if succeeds and floats_are_exact() { result.is_closest_to(self, max_denominator.value()) }

  if max_denominator.is_zero() { fail LimitBelowOne {} }
  if @denominator.compare(max_denominator) <= 0 {
    proof if floats_are_exact() { is_its_own_closest(self, max_denominator.value()) }
    return self
  }

  (magnitude, denominator) = closest_ratio(@numerator.magnitude, @denominator, max_denominator)
  spec unsigned = ratio_of(magnitude, denominator)
  proof if floats_are_exact() {
    neighbors.closest_beats(@unsigned(), unsigned, unsigned, max_denominator.value())
  }

  found = Fraction { numerator: signed(@numerator.negative, magnitude), denominator }
  proof if floats_are_exact() { sign_is_restored(self, found, max_denominator.value()) }
  found
}

// Rounds to hundredths for 2 places, to a whole number for 0, and to hundreds for -2.
pub fn Fraction.round(self, places: Int, rounding: Round) -> Fraction fails CountOutOfRange {
  claim fails == (places.abs() > 10_000_000)
  claim if succeeds and floats_are_exact() {
    result.has_value(@units(places, rounding) * power(10, -places), power(10, places))
  }

  check_count(places, -max_places, max_places)
  units = rounded_units(@numerator, @denominator, places, rounding)
  times_power_of_ten(whole_number(units), -places)
}

// Writes the value that `round` gives with exactly that many places, as in "-12.30" or "1200".
pub fn Fraction.to_fixed(self, places: Int, rounding: Round) -> Text fails CountOutOfRange {
  claim fails == (places.abs() > 10_000_000)
  claim if succeeds {
    written_parts(result) == (@units(places, rounding) * power(10, -places), power(10, places))
      and written_exponent(result) == 0
  }

  check_count(places, -max_places, max_places)
  write_text.fixed(rounded_units(@numerator, @denominator, places, rounding), places)
}

// Rounds to this many significant digits, and writes exactly that many, as in "1.43e-4" or "-2e2".
pub fn Fraction.to_scientific(self, digits: Int, rounding: Round) -> Text fails CountOutOfRange {
  claim fails == not (1 <= digits <= 10_000_000)
  claim every exponent: Int {
    if succeeds and @has_leading_exponent(exponent) {
      spells(result, @units(digits - 1 - exponent, rounding), digits - 1 - exponent)
        and exponent <= written_exponent(result) <= exponent + 1
    }
  }

  check_count(digits, 1, max_significant_digits)
  exponent = leading_exponent(@numerator.magnitude, @denominator)
  units = rounded_units(@numerator, @denominator, digits - 1 - exponent, rounding)
  proof units_have_digits(@top(), @bottom(), exponent, digits, rounding)
  prove every other: Int {
    if @has_leading_exponent(other) { other == exponent }
  } by {
    leading_exponent_is_unique(other, exponent, @top().abs(), @bottom())
  }

  write_text.scientific(units, digits, exponent)
}

// Returns the nearest float, or the even one of two. A value that rounds to zero keeps its sign.
pub fn Fraction.to_float(self) -> F64 fails TooLargeForFloat {
  // The `big` library already rounds a ratio once to an F64. It claims nothing about its answer, so
  // neither can this, and binary64.tests checks it instead. The library has no such call for an
  // F32, which is why `to_f32` has code of its own, and a proof.
  @numerator.divide_to_float(@denominator.to_integer()) else fail TooLargeForFloat {}
}

// The same as `to_float`, for a 32-bit float. It's rounded once, so it can be nearer than the one
// that narrowing `to_float`'s answer gives.
pub fn Fraction.to_f32(self) -> F32 fails TooLargeForF32 {
  claim fails == (@top().abs() >= ((1 << 128) - (1 << 103)) * @bottom())
  claim if succeeds {
    binary32.is_nearest(result, @top(), @bottom()) and (result.bits() >= 1 << 31) == (@top() < 0)
  }

  // A value that a float holds exactly is never changed or refused.
  claim every x: F32 {
    if x.is_finite() and @has_value(binary32.signed_size(x), power(2, 149)) {
      succeeds and result == x
    }
  }

  proof binary32.exact_values_are_kept(@top(), @bottom())
  binary32.nearest(@numerator.negative, @numerator.magnitude, @denominator)
    else fail TooLargeForF32 {}
}

// Returns the greatest common divisor, by Lehmer's algorithm. If one number is 0, that's the other.
pub fn gcd(a: Nat, b: Nat) -> Nat {
  claim if floats_are_exact() { result.value() == euclid_gcd(a.value(), b.value()) }

  lehmer.gcd(a, b)
}

fn check_count(count: Int, least: Int, most: Int) fails CountOutOfRange {
  if not (least <= count <= most) { fail CountOutOfRange { least, most } }
}

inline fn whole_number(take n: Integer) -> Fraction {
  claim result.top() == (old n).value() and result.bottom() == 1

  Fraction { numerator: n, denominator: Nat.from_u64(1) }
}

fn in_lowest_terms(is_negative: Bool, numerator: Nat, denominator: Nat) -> Fraction {
  claim if floats_are_exact() or max(numerator.value(), denominator.value()) < 1 << 64 {
    result.has_value(with_sign(is_negative, numerator.value()), denominator.value())
      and result.is_in_lowest_terms()
  }

  require not denominator.is_zero()

  (above, below) = lowest_terms(numerator, denominator)
  Fraction { numerator: signed(is_negative, above), denominator: below }
}

fn signed(is_negative: Bool, take magnitude: Nat) -> Integer {
  Integer.from_sign_and_magnitude(is_negative, magnitude)
}
