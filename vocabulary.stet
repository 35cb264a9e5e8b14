// The terms that the public claims are written in, and the lemmas that a caller's proofs can cite.
// None of this is compiled.
part of fractions

// Whether the float code for long numbers gives exact answers. That's only tested, so a caller's
// claim that rests on it begins with `if fractions.floats_are_exact()`.
pub spec fn floats_are_exact() -> Bool { trusted.floats_are_exact() }

pub spec fn Fraction.top(self) -> Int { @numerator.value() }
pub spec fn Fraction.bottom(self) -> Int { @denominator.value() }

// Whether the fraction equals n/d.
pub spec fn Fraction.has_value(self, n: Int, d: Int) -> Bool { @top() * d == n * @bottom() }

pub spec fn Fraction.is_in_lowest_terms(self) -> Bool { euclid_gcd(@top().abs(), @bottom()) == 1 }

// Whether this fraction keeps to the limit, and every other that does is further from the target.
// Or else it's as far, and has a larger denominator, or the same one and is no nearer to zero.
pub spec fn Fraction.is_closest_to(self, target: Fraction, limit: Int) -> Bool {
  @bottom() <= limit and every other: Fraction {
    if other.bottom() <= limit { @beats(other, target) }
  }
}

pub spec fn Fraction.beats(self, other: Fraction, target: Fraction) -> Bool {
  (@distance_to(target) * other.bottom(), @bottom(), @top().abs())
    <= (other.distance_to(target) * @bottom(), other.bottom(), other.top().abs())
}

// How far apart two fractions are, times both of their denominators.
pub spec fn Fraction.distance_to(self, other: Fraction) -> Int {
  (other.top() * @bottom() - @top() * other.bottom()).abs()
}

// How many units of 10^-places the fraction rounds to. A `power` is 1 if its exponent is negative.
pub spec fn Fraction.units(self, places: Int, rounding: Round) -> Int {
  claim big.is_rounded_quotient(
    result,
    @top() * power(10, places),
    @bottom() * power(10, -places),
    rounding,
  )

  units_in(@top(), @bottom(), places, rounding)
}

// Whether the first significant digit stands for 10^exponent. Zero's exponent is 0.
pub spec fn Fraction.has_leading_exponent(self, exponent: Int) -> Bool {
  is_leading_exponent(exponent, @top().abs(), @bottom())
}

// Two fractions with the same value are `==`.
pub proof fn Fraction.equals_by_value(self, other: Fraction) {
  require floats_are_exact(), @has_value(other.top(), other.bottom())
  claim self == other

  ratio.reduced_form_is_unique(@exact(), other.exact())
  @numerator.equals_by_value(other.numerator)
  @denominator.equals_by_value(other.denominator)
}

pub spec fn sign_of(n: Int) -> Int {
  if n < 0 { -1 } else if n == 0 { 0 } else { 1 }
}

pub spec fn euclid_gcd(a: Int, b: Int) -> Int { divisors.euclid_gcd(a, b) }

// What `euclid_gcd` means: it divides both numbers, and any factor that they share divides it.
pub proof fn gcd_is_greatest(a: Int, b: Int, factor: Int) {
  require a >= 0, b >= 0, factor > 0

  spec common = euclid_gcd(a, b)
  claim if a + b > 0 { common > 0 and a % common == 0 and b % common == 0 }
  claim if a % factor == 0 and b % factor == 0 { common % factor == 0 }

  if b > 0 { divisors.gcd_is_greatest(a, b, factor) }
}
