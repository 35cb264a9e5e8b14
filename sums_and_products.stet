// Adds and multiplies fractions, canceling their common factors before the products grow.
part of fractions

import ./arithmetic/product { product, product_of_three, two_products }
import ./arithmetic/threads { both }
import ./powers { power_of_ten }
import ./word_ratio { WordRatio, word_ratio }

// From this many words, a common divisor takes long enough to be worth a core of its own.
const min_threaded_gcd_words = 10

simd fn sum(x: Fraction, y: Fraction, subtracts: Bool) -> Fraction {
  spec term = Ratio { top: with_sign(subtracts, y.top()), bottom: y.bottom() }
  claim if floats_are_exact() { result.exact().is_sum_of(x.exact(), term) }

  is_negative = y.numerator.negative != subtracts
  (c, d) = (y.numerator.magnitude, y.denominator)
  if x.in_words() is some(p)
      and word_ratio(is_negative, c, d) is some(q)
      and p.plus(q) is some(short) {
    return Fraction { numerator: short.numerator(), denominator: short.denominator() }
  }

  (numerator, denominator) = henrici_sum(x.numerator, x.denominator, is_negative, c, d)
  spec found = Ratio { top: numerator.value(), bottom: denominator.value() }
  proof if floats_are_exact() { ratio.henrici_is_right(found, x.exact(), term) }
  Fraction { numerator, denominator }
}

// Returns the parts of a/b + c/d, or a/b - c/d, by Henrici's method (Knuth, 4.5.1). The factor that
// the denominators share is canceled before anything is multiplied, and only that factor can then
// have any in common with the total.
inline fn henrici_sum(a: Integer, b: Nat, is_negative: Bool, c: Nat, d: Nat) -> (Integer, Nat) {
  spec x = Ratio { top: a.value(), bottom: b.value() }
  spec y = Ratio { top: with_sign(is_negative, c.value()), bottom: d.value() }
  proved require b.value() > 0, d.value() > 0
  claim result.1.value() > 0
  claim if floats_are_exact() {
    Ratio { top: result.0.value(), bottom: result.1.value() }.is_henrici_sum_of(x, y)
  }

  shared = canceled(b, d) else {
    proof divisors.gcd_of_simple(ratio.henrici_total(x, y).abs())
    return (cross_sum(a, d, is_negative, c, b), product(b, d))
  }

  total = cross_sum(a, shared.second, is_negative, c, shared.first)
  proof if floats_are_exact() { shared.holds_quotients(b.value(), d.value()) }
  prove if floats_are_exact() { total.value() == ratio.henrici_total(x, y) }
  if canceled(total.magnitude, shared.factor) is some(more) {
    numerator = signed(total.negative, more.first)
    return (numerator, product_of_three(shared.first, shared.second, more.second))
  }

  denominator = if shared.first.limbs.size < shared.second.limbs.size {
    product(shared.first, d)
  } else {
    product(b, shared.second)
  }

  prove if floats_are_exact() { denominator.value() == shared.first.value() * d.value() }
  (total, denominator)
}

// Returns a d + c b, or a d - c b.
fn cross_sum(a: Integer, d: Nat, is_negative: Bool, c: Nat, b: Nat) -> Integer {
  claim if floats_are_exact() {
    result.value() == a.value() * d.value() + with_sign(is_negative, c.value()) * b.value()
  }

  // One denominator often divides the other, as in a running total, and then a needn't be copied.
  if is_one(d) { return a.add(signed(is_negative, product(c, b))) }

  (left, right) = two_products(a.magnitude, d, c, b)
  signed(a.negative, left).add(signed(is_negative, right))
}

// Each numerator is canceled against the other's denominator first, so the products are no longer
// than the answer.
simd fn times(x: Fraction, y: Fraction, divides: Bool) -> Fraction {
  spec factor = if divides {
    Ratio { top: with_sign(y.top() < 0, y.bottom()), bottom: y.top().abs() }
  } else {
    y.exact()
  }

  claim if floats_are_exact() { result.exact().is_product_of(x.exact(), factor) }

  require not (divides and y.numerator.is_zero())

  (a, b) = (x.numerator.magnitude, x.denominator)
  c = if divides { y.denominator } else { y.numerator.magnitude }
  d = if divides { y.numerator.magnitude } else { y.denominator }
  prove factor == Ratio { top: with_sign(y.numerator.negative, c.value()), bottom: d.value() }
  prove factor.is_reduced() == y.exact().is_reduced() by {
    divisors.gcd_step(y.top().abs(), y.bottom(), 0)
  }

  if x.in_words() is some(p) and word_ratio(y.numerator.negative, c, d) is some(q) {
    short = p.times(q)
    return Fraction { numerator: short.numerator(), denominator: short.denominator() }
  }

  words = min(min(a.limbs.size, d.limbs.size), min(c.limbs.size, b.limbs.size))
  (down, up) =
    both(words >= min_threaded_gcd_words, () => lowest_terms(a, d), () => lowest_terms(c, b))
  (magnitude, denominator) = two_products(down.0, up.0, down.1, up.1)
  numerator = signed(x.numerator.negative != y.numerator.negative, magnitude)
  proof if floats_are_exact() {
    ratio.product_is_reduced(
      Ratio { top: numerator.value(), bottom: denominator.value() },
      x.exact(),
      factor,
      ratio_of(down.0, down.1),
      ratio_of(up.0, up.1),
    )
  }

  Fraction { numerator, denominator }
}

fn times_power_of_ten(x: Fraction, exponent: Int) -> Fraction {
  claim if floats_are_exact() {
    result.has_value(x.top() * power(10, exponent), x.bottom() * power(10, -exponent))
  }

  scale = whole_number(power_of_ten(exponent.abs()).to_integer())
  times(x, scale, divides: exponent < 0)
}

inline fn Fraction.in_words(self) -> WordRatio? {
  word_ratio(@numerator.negative, @numerator.magnitude, @denominator)
}
