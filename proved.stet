// Laws about several calls. They're proved from the claims in fractions.stet, as a caller's would
// be.
import big { Nat, power }
import ./fractions { Fraction, floats_are_exact }

pub fn add_then_sub(x: Fraction, y: Fraction) -> Fraction {
  claim if floats_are_exact() { result == x }

  total = x.add(y)
  back = total.sub(y)
  proof if floats_are_exact() {
    spec (a, b, c, d) = (x.top(), x.bottom(), y.top(), y.bottom())
    prove back.top() * b * (total.bottom() * d * d) == a * back.bottom() * (total.bottom() * d * d)
    back.equals_by_value(x)
  }

  back
}

pub fn mul_then_div(x: Fraction, y: Fraction) -> Fraction fails fractions.DivisionByZero {
  claim fails == (y.top() == 0)
  claim if succeeds and floats_are_exact() { result == x }

  product = x.mul(y)
  back = product.div(y)
  proof if floats_are_exact() {
    spec scale = product.bottom() * y.top()
    prove (back.top() * x.bottom() - x.top() * back.bottom()) * scale == 0 and scale != 0
    back.equals_by_value(x)
  }

  back
}

// A sort and a Map agree about which fractions are the same.
pub fn compare_both_ways(x: Fraction, y: Fraction) -> (Int, Int) {
  claim if floats_are_exact() { result.0 == -result.1 and (result.0 == 0) == (x == y) }

  proof if floats_are_exact() and x.has_value(y.top(), y.bottom()) { x.equals_by_value(y) }
  (x.compare(y), y.compare(x))
}

// Rounding to a limit never takes a fraction past one that's within the limit. So it doesn't change
// a sign, or leave a range whose ends are whole numbers.
pub fn closest_below(x: Fraction, ceiling: Fraction, limit: Int) -> Fraction
    fails fractions.LimitBelowOne {
  claim if succeeds
      and floats_are_exact()
      and ceiling.bottom() <= limit
      and is_at_most(x, ceiling) {
    is_at_most(result, ceiling)
  }

  found = x.closest(limit)
  proof if floats_are_exact() and ceiling.bottom() <= limit and is_at_most(x, ceiling) {
    spec (above, room) = (
      found.top() * x.bottom() - x.top() * found.bottom(),
      ceiling.top() * x.bottom() - x.top() * ceiling.bottom(),
    )
    prove found.beats(ceiling, x)
    mul_monotonic(above, found.distance_to(x), ceiling.bottom())
    prove above * ceiling.bottom() <= room * found.bottom()
  }

  found
}

// Whatever the way, rounding moves a value by less than one unit of its last place. So a value that
// already fits can't move at all. The floor is never above the value, nor the ceiling below it.
pub fn round_stays_near(x: Fraction, places: Int, rounding: Round) -> Fraction
    fails fractions.CountOutOfRange {
  claim if succeeds and floats_are_exact() {
    result.distance_to(x) * power(10, places) < x.bottom() * result.bottom() * power(10, -places)
      and (rounding != :floor or is_at_most(result, x))
      and (rounding != :ceiling or is_at_most(x, result))
  }

  found = x.round(places, rounding)
  proof if floats_are_exact() {
    spec (up, down) = (power(10, places), power(10, -places))
    spec error = x.units(places, rounding) * x.bottom() * down - x.top() * up
    prove (found.top() * x.bottom() - x.top() * found.bottom()) * up == error * found.bottom()

    // That's how far the value moved, and the error is less than one unit.
    prove found.distance_to(x) * up == error.abs() * found.bottom()
    mul_monotonic(error.abs() + 1, x.bottom() * down, found.bottom())
  }

  found
}

// Fixed text is never refused by `parse`, and reads back as the fraction that `round` gives.
pub fn fixed_reads_back(x: Fraction, places: Int, rounding: Round) -> (Fraction, Fraction) {
  claim succeeds == (places.abs() <= 10_000_000)
  claim if succeeds and floats_are_exact() { result.0 == result.1 }

  (back, rounded) = (Fraction.parse(x.to_fixed(places, rounding)), x.round(places, rounding))
  proof if floats_are_exact() { back.equals_by_value(rounded) }
  (back, rounded)
}

// Scientific text reads back as the fraction that `round` gives at its last digit's place, unless
// its exponent is beyond the limit.
pub fn scientific_reads_back(
  x: Fraction,
  digits: Int,
  exponent: Int,
  rounding: Round,
) -> (Fraction, Fraction) {
  spec is_its_exponent = x.has_leading_exponent(exponent)
  claim if is_its_exponent and -1_000_000 <= exponent < 1_000_000 and 1 <= digits <= 9_000_000 {
    succeeds
  }

  claim if is_its_exponent and succeeds and floats_are_exact() { result.0 == result.1 }

  back = Fraction.parse(x.to_scientific(digits, rounding))
  rounded = x.round(digits - 1 - exponent, rounding)
  proof if is_its_exponent and floats_are_exact() { back.equals_by_value(rounded) }
  (back, rounded)
}

// A finite 32-bit float comes back from its fraction as an equal float.
pub fn f32_comes_back(x: F32) -> F32 {
  claim if floats_are_exact() and x.is_finite() { succeeds and result == x }

  Fraction.from_f32(x).to_f32()
}

// A caller can cancel by `gcd`: it leaves no remainder, and it misses no common factor.
pub fn common_factor(a: Nat, b: Nat, other: Int) -> Nat {
  claim if floats_are_exact() and a.value() + b.value() > 0 {
    result.value() > 0 and divides_both(result.value(), a.value(), b.value())
  }

  claim if floats_are_exact() and other > 0 and divides_both(other, a.value(), b.value()) {
    result.value() % other == 0
  }

  proof fractions.gcd_is_greatest(a.value(), b.value(), max(other, 1))
  fractions.gcd(a, b)
}

// Lowest terms means what it says: only 1 divides both parts of an answer.
pub fn sum_has_no_factor(x: Fraction, y: Fraction, factor: Int) -> Fraction {
  claim if floats_are_exact() and factor > 1 {
    not divides_both(factor, result.top().abs(), result.bottom())
  }

  total = x.add(y)
  proof if factor > 1 {
    fractions.gcd_is_greatest(total.top().abs(), total.bottom(), factor)
  }

  total
}

spec fn divides_both(factor: Int, a: Int, b: Int) -> Bool { a % factor == 0 and b % factor == 0 }

spec fn is_at_most(x: Fraction, y: Fraction) -> Bool {
  x.top() * y.bottom() <= y.top() * x.bottom()
}
