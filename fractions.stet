// Exact fractions of unlimited size.
//
//     third = Fraction.new(2, 6)
//     text = "{third.add(Fraction.parse("0.5"))}"  // "5/6"

pub module

import big { Integer, Nat }
import ./arithmetic/product { product, product_of_three, two_products }
import ./arithmetic/threads { both }
import ./cancel { canceled, is_one, lowest_terms }
import ./closest { closest_ratio }
import ./decimal
import ./euclid/lehmer
import ./order
import ./word_ratio { WordRatio, word_ratio }

// From this many words, a common divisor takes long enough to be worth a core of its own.
const min_threaded_words = 10

// A fraction in lowest terms, with a positive denominator. Each number has just one such form, so
// `==` compares values, and a Fraction can be the key of a Map.
pub type Fraction { pub readonly numerator: Integer, pub readonly denominator: Nat }
  claim @denominator.value() > 0
  tested claim euclid_gcd(@numerator.magnitude.value(), @denominator.value()) == 1

Fraction is Equal

// Prints as "-3/4", or as "7" if the denominator is 1.
Fraction is Shown {
  fn text(self) -> Text {
    if is_one(@denominator) { "{@numerator}" } else { "{@numerator}/{@denominator}" }
  }
}

pub data DivisionByZero {}

DivisionByZero is Shown {
  fn text(self) -> Text { "can't divide by zero" }
}

pub data NotAFraction {}

NotAFraction is Shown {
  fn text(self) -> Text { "expected a number such as 7, -3/4 or 1.25" }
}

pub data LimitBelowOne {}

LimitBelowOne is Shown {
  fn text(self) -> Text { "the limit on a denominator must be at least 1" }
}

pub fn Fraction.from_int(n: Int) -> Fraction {
  claim result.has_value(n, 1)

  Fraction { numerator: Integer.from_int(n), denominator: Nat.from_u64(1) }
}

pub fn Fraction.new(numerator: Int, denominator: Int) -> Fraction fails DivisionByZero {
  claim fails == (denominator == 0)
  tested claim if succeeds { result.has_value(numerator, denominator) }

  if denominator == 0 { fail DivisionByZero {} }
  (above, below) = (Integer.from_int(numerator), Integer.from_int(denominator))
  in_lowest_terms(above.negative != below.negative, above.magnitude, below.magnitude)
}

pub fn Fraction.from_integers(numerator: Integer, denominator: Integer) -> Fraction
    fails DivisionByZero {
  claim fails == (denominator.value() == 0)
  tested claim if succeeds { result.has_value(numerator.value(), denominator.value()) }

  if denominator.is_zero() { fail DivisionByZero {} }
  in_lowest_terms(
    numerator.negative != denominator.negative,
    numerator.magnitude,
    denominator.magnitude,
  )
}

// Reads "7", "-3/4" or "1.25", with any number of digits. The time grows faster than the text's
// size, so limit text that comes from outside.
pub fn Fraction.parse(text: Str) -> Fraction fails NotAFraction | DivisionByZero {
  is_negative = text.starts_with("-")
  unsigned = if is_negative or text.starts_with("+") { text[1..] } else { text }

  if unsigned.cut('/') is (above, some(below)) {
    (numerator, denominator) = (parse_digits(above), parse_digits(below))
    if denominator.is_zero() { fail DivisionByZero {} }
    in_lowest_terms(is_negative, numerator, denominator)
  } else if unsigned.cut('.') is (whole, some(places)) {
    (magnitude, denominator) = decimal.parts_of(whole, places) else fail NotAFraction {}
    Fraction { numerator: signed(is_negative, magnitude), denominator: positive(denominator) }
  } else {
    Fraction {
      numerator: signed(is_negative, parse_digits(unsigned)),
      denominator: Nat.from_u64(1),
    }
  }
}

pub fn Fraction.neg(self) -> Fraction {
  claim result.has_value(-@top(), @bottom())

  Fraction { numerator: @numerator.neg(), denominator: @denominator }
}

pub fn Fraction.reciprocal(self) -> Fraction fails DivisionByZero {
  claim fails == (@top() == 0)
  claim if succeeds { result.has_value(@bottom(), @top()) }

  if @numerator.is_zero() { fail DivisionByZero {} }
  Fraction {
    numerator: signed(@numerator.negative, @denominator),
    denominator: @numerator.magnitude,
  }
}

pub fn Fraction.add(self, other: Fraction) -> Fraction {
  tested claim result.has_value(
    @top() * other.bottom() + other.top() * @bottom(),
    @bottom() * other.bottom(),
  )

  sum(self, other, subtracts: false)
}

pub fn Fraction.sub(self, other: Fraction) -> Fraction {
  tested claim result.has_value(
    @top() * other.bottom() - other.top() * @bottom(),
    @bottom() * other.bottom(),
  )

  sum(self, other, subtracts: true)
}

pub fn Fraction.mul(self, other: Fraction) -> Fraction {
  tested claim result.has_value(@top() * other.top(), @bottom() * other.bottom())

  times(self, other, divides: false)
}

pub fn Fraction.div(self, divisor: Fraction) -> Fraction fails DivisionByZero {
  claim fails == (divisor.top() == 0)
  tested claim if succeeds {
    result.has_value(@top() * divisor.bottom(), @bottom() * divisor.top())
  }

  if divisor.numerator.is_zero() { fail DivisionByZero {} }
  times(self, divisor, divides: true)
}

// Returns -1, 0 or 1, as this fraction is less than, equal to or greater than the other.
pub fn Fraction.compare(self, other: Fraction) -> Int {
  tested claim result == sign_of(@top() * other.bottom() - other.top() * @bottom())

  (sign, other_sign) = (@numerator.sign(), other.numerator.sign())
  if sign != other_sign or sign == 0 { return (sign - other_sign).sign() }

  sign * order.compare_ratios(
    @numerator.magnitude, @denominator, other.numerator.magnitude, other.denominator,
  )
}

// Returns the closest fraction whose denominator is at most `max_denominator`. Of two that are
// equally close, it's the one with the smaller denominator, or else the one nearer to zero.
pub fn Fraction.closest(self, max_denominator: Int) -> Fraction fails LimitBelowOne {
  if max_denominator < 1 { fail LimitBelowOne {} }
  @closest_big(Nat.from_u64(u64(max_denominator)))
}

// The same as `closest`, for a limit of any size.
pub fn Fraction.closest_big(self, max_denominator: Nat) -> Fraction fails LimitBelowOne {
  tested claim fails == (max_denominator.value() == 0)
  tested claim if succeeds { result.bottom() <= max_denominator.value() }

  // A test can't try every denominator of a long limit, so this is about the largest 20.
  tested claim if succeeds {
    every below in 0..20 {
      max_denominator.value() <= below
        or not @has_closer_than(result, max_denominator.value() - below)
    }
  }

  if max_denominator.is_zero() { fail LimitBelowOne {} }
  if @denominator.compare(max_denominator) <= 0 { return self }

  (magnitude, denominator) = closest_ratio(@numerator.magnitude, @denominator, max_denominator)
  Fraction { numerator: signed(@numerator.negative, magnitude), denominator: positive(denominator) }
}

// Returns the greatest common divisor, by Lehmer's algorithm. If one number is 0, that's the other.
pub fn gcd(a: Nat, b: Nat) -> Nat {
  tested claim result.value() == euclid_gcd(a.value(), b.value())

  lehmer.gcd(a, b)
}

fn parse_digits(digits: Str) -> Nat fails NotAFraction {
  if digits.is_empty() { fail NotAFraction {} }
  decimal.number_of(digits, "") else fail NotAFraction {}
}

fn in_lowest_terms(is_negative: Bool, numerator: Nat, denominator: Nat) -> Fraction {
  tested claim result.has_value(with_sign(is_negative, numerator), denominator.value())

  require not denominator.is_zero()

  (above, below) = lowest_terms(numerator, denominator)
  Fraction { numerator: signed(is_negative, above), denominator: positive(below) }
}

simd fn sum(x: Fraction, y: Fraction, subtracts: Bool) -> Fraction {
  is_negative = y.numerator.negative != subtracts
  (c, d) = (y.numerator.magnitude, y.denominator)
  if x.in_words() is some(p)
      and word_ratio(is_negative, c, d) is some(q)
      and p.plus(q) is some(short) {
    return Fraction { numerator: short.numerator(), denominator: positive(short.denominator()) }
  }

  // This is Henrici's method (Knuth, 4.5.1). The factor that the denominators share is canceled
  // before anything is multiplied, and only that factor can then have any in common with the total.
  b = x.denominator
  shared = canceled(b, d) else return Fraction {
    numerator: cross_sum(x.numerator, d, is_negative, c, b),
    denominator: positive(product(b, d)),
  }

  total = cross_sum(x.numerator, shared.second, is_negative, c, shared.first)
  if canceled(total.magnitude, shared.factor) is some(more) {
    denominator = product_of_three(shared.first, shared.second, more.second)
    Fraction { numerator: signed(total.negative, more.first), denominator: positive(denominator) }
  } else if shared.first.limbs.size < shared.second.limbs.size {
    Fraction { numerator: total, denominator: positive(product(shared.first, d)) }
  } else {
    Fraction { numerator: total, denominator: positive(product(b, shared.second)) }
  }
}

// Returns a d + c b, or a d - c b.
fn cross_sum(a: Integer, d: Nat, is_negative: Bool, c: Nat, b: Nat) -> Integer {
  tested claim result.value() == a.value() * d.value() + with_sign(is_negative, c) * b.value()

  // One denominator often divides the other, as in a running total, and then a needn't be copied.
  if is_one(d) { return a.add(signed(is_negative, product(c, b))) }

  (left, right) = two_products(a.magnitude, d, c, b)
  signed(a.negative, left).add(signed(is_negative, right))
}

// Each numerator is canceled against the other's denominator first, so the products are no longer
// than the answer.
simd fn times(x: Fraction, y: Fraction, divides: Bool) -> Fraction {
  require not (divides and y.numerator.is_zero())

  (a, b) = (x.numerator.magnitude, x.denominator)
  c = if divides { y.denominator } else { y.numerator.magnitude }
  d = if divides { y.numerator.magnitude } else { y.denominator }
  if x.in_words() is some(p) and word_ratio(y.numerator.negative, c, d) is some(q) {
    short = p.times(q)
    return Fraction { numerator: short.numerator(), denominator: positive(short.denominator()) }
  }

  words = min(min(a.limbs.size, d.limbs.size), min(c.limbs.size, b.limbs.size))
  (down, up) = both(words >= min_threaded_words, () => lowest_terms(a, d), () => lowest_terms(c, b))
  (magnitude, denominator) = two_products(down.0, up.0, down.1, up.1)
  Fraction {
    numerator: signed(x.numerator.negative != y.numerator.negative, magnitude),
    denominator: positive(denominator),
  }
}

// The long arithmetic is only tested, so this is what shows that every denominator is positive.
inline fn positive(take denominator: Nat) -> Nat {
  claim result.value() > 0

  if denominator.is_zero() { panic("a denominator was worked out as 0") }
  denominator
}

inline fn Fraction.in_words(self) -> WordRatio? {
  word_ratio(@numerator.negative, @numerator.magnitude, @denominator)
}

fn signed(is_negative: Bool, take magnitude: Nat) -> Integer {
  Integer.from_sign_and_magnitude(is_negative, magnitude)
}

// The claims above are written in terms of these definitions, which are never compiled.

pub spec fn Fraction.top(self) -> Int { @numerator.value() }
pub spec fn Fraction.bottom(self) -> Int { @denominator.value() }

// Whether the fraction equals n/d.
pub spec fn Fraction.has_value(self, n: Int, d: Int) -> Bool { @top() * d == n * @bottom() }

// Whether either of the fractions with this denominator that lie next to this one is closer to it.
pub spec fn Fraction.has_closer_than(self, found: Fraction, denominator: Int) -> Bool {
  past = (@top() * denominator).floor_mod(@bottom())
  error = (@top() * found.bottom() - found.top() * @bottom()).abs()
  min(past, @bottom() - past) * found.bottom() < error * denominator
}

pub spec fn sign_of(n: Int) -> Int {
  if n < 0 { -1 } else if n == 0 { 0 } else { 1 }
}

spec fn with_sign(is_negative: Bool, n: Nat) -> Int {
  if is_negative { -n.value() } else { n.value() }
}

pub spec fn euclid_gcd(a: Int, b: Int) -> Int {
  decreases max(b, 0)

  if b <= 0 { a } else { euclid_gcd(b, a % b) }
}
