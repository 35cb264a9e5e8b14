// Divides two numbers by their greatest common divisor.
import big { Nat }
import ./arithmetic/product { product }
import ./arithmetic/quotient { divide }
import ./arithmetic/short_division { short_exact_quotient }
import ./euclid/lehmer { gcd }
import ./euclid/short { as_u128, word_gcd }

// What's left of two numbers, and the factor that was canceled.
pub data Canceled { first: Nat, second: Nat, factor: Nat }

// Returns none if there's nothing to cancel, which saves copying the numbers.
pub fn canceled(a: Nat, b: Nat) -> Canceled? {
  tested claim if result is some(parts) { parts.multiply_to(a, b) }

  require not b.is_zero()

  if is_much_longer(a, b) { return canceled_by_remainder(a, b) }
  if is_much_longer(b, a) {
    Canceled { first, second, factor } = try canceled_by_remainder(b, a)
    return Canceled { first: second, second: first, factor }
  }

  factor = gcd(a, b)
  if is_one(factor) { return none }
  Canceled { first: exact_quotient(a, factor), second: exact_quotient(b, factor), factor }
}

// The same, for a caller that needs the two numbers either way.
pub fn lowest_terms(a: Nat, b: Nat) -> (Nat, Nat) {
  tested claim result.0.value() * b.value() == a.value() * result.1.value() and result.1.value() > 0

  require not b.is_zero()

  if a.to_u64() is some(above) and b.to_u64() is some(below) {
    common = word_gcd(above, below)
    return (Nat.from_u64(above / common), Nat.from_u64(below / common))
  }

  Canceled { first, second, factor: _ } = canceled(a, b) else return (copy a, copy b)
  (first, second)
}

fn is_much_longer(a: Nat, b: Nat) -> Bool { a.limbs.size > b.limbs.size + 1 > 2 }

// Euclid's first step is a long division. If the factor turns out to be most of the shorter number,
// that step's quotient saves making another.
fn canceled_by_remainder(longer: Nat, shorter: Nat) -> Canceled? {
  tested claim if result is some(parts) { parts.multiply_to(longer, shorter) }

  require not shorter.is_zero()

  division = divide(longer, shorter)
  factor = gcd(shorter, division.remainder)
  if is_one(factor) { return none }

  second = exact_quotient(shorter, factor)
  first = if second.limbs.size <= factor.limbs.size {
    product(division.quotient, second).add(exact_quotient(division.remainder, factor))
  } else {
    exact_quotient(longer, factor)
  }

  Canceled { first, second, factor }
}

fn exact_quotient(n: Nat, factor: Nat) -> Nat {
  tested claim result.value() * factor.value() == n.value() and factor.value() > 0

  quotient = if 1 <= factor.limbs.size <= 2 {
    short_exact_quotient(n, as_u128(factor))
  } else {
    division = divide(n, factor)
    if division.remainder.is_zero() { division.quotient } else { none }
  }

  quotient else panic("a common divisor didn't divide its number")
}

pub inline fn is_one(n: Nat) -> Bool {
  claim if result { n.value() == 1 }

  n.limbs.size == 1 and n.limbs[0] == 1
}

// The claims above are written in terms of this definition, which is never compiled.
pub spec fn Canceled.multiply_to(self, a: Nat, b: Nat) -> Bool {
  @first.value() * @factor.value() == a.value() and @second.value() * @factor.value() == b.value()
}
