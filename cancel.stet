// Divides two numbers by their greatest common divisor.
import big { Nat }
import ./arithmetic/product { product }
import ./arithmetic/quotient { divide }
import ./arithmetic/short_division { short_exact_quotient }
import ./euclid/divisors { are_coprime, are_rests, euclid_gcd }
import ./euclid/lehmer { gcd }
import ./euclid/short { as_u128, word_gcd }
import ./trusted { floats_are_exact }

// What's left of two numbers, and the factor that was canceled.
pub data Canceled { first: Nat, second: Nat, factor: Nat }

// Returns none if there's nothing to cancel, which saves copying the numbers.
pub fn canceled(a: Nat, b: Nat) -> Canceled? {
  claim if floats_are_exact() { is_canceled(result, a.value(), b.value()) }
  claim keeps_positive(result, a.value(), b.value())

  require not b.is_zero()

  if is_much_longer(a, b) { return canceled_by_remainder(a, b) }
  if is_much_longer(b, a) {
    proof divisors.gcd_step(a.value(), b.value(), 0)
    Canceled { first, second, factor } = try canceled_by_remainder(b, a)
    proof if floats_are_exact() {
      divisors.rests_are_coprime(second.value(), first.value(), a.value(), b.value())
    }

    return Canceled { first: second, second: first, factor }
  }

  factor = gcd(a, b)
  if is_one(factor) { return none }
  (first, second) = (exact_quotient(a, factor), exact_quotient(b, factor))

  Canceled { first, second, factor }
}

// The same, for a caller that needs the two numbers either way.
pub fn lowest_terms(a: Nat, b: Nat) -> (Nat, Nat) {
  claim if floats_are_exact() or max(a.value(), b.value()) < 1 << 64 {
    are_rests(result.0.value(), result.1.value(), a.value(), b.value())
  }

  claim result.1.value() > 0

  require not b.is_zero()

  if a.to_u64() is some(above) and b.to_u64() is some(below) {
    common = word_gcd(above, below)
    proof divisors.quotients_are_rests(above, below)
    return (Nat.from_u64(above / common), Nat.from_u64(below / common))
  }

  Canceled { first, second, factor: _ } = canceled(a, b) else return (copy a, copy b)
  (first, second)
}

fn is_much_longer(a: Nat, b: Nat) -> Bool { a.limbs.size > b.limbs.size + 1 > 2 }

// Euclid's first step is a long division. If the factor turns out to be most of the shorter number,
// that step's quotient saves making another.
fn canceled_by_remainder(longer: Nat, shorter: Nat) -> Canceled? {
  claim if floats_are_exact() { is_canceled(result, longer.value(), shorter.value()) }
  claim keeps_positive(result, longer.value(), shorter.value())

  require not shorter.is_zero()

  division = divide(longer, shorter)
  proof if floats_are_exact() {
    divisors.gcd_step(longer.value(), shorter.value(), division.quotient.value())
  }

  factor = gcd(shorter, division.remainder)
  if is_one(factor) { return none }

  second = exact_quotient(shorter, factor)
  first = if second.limbs.size <= factor.limbs.size {
    product(division.quotient, second).add(exact_quotient(division.remainder, factor))
  } else {
    exact_quotient(longer, factor)
  }

  proof if floats_are_exact() {
    divisors.rests_are_coprime(first.value(), second.value(), longer.value(), shorter.value())
  }

  Canceled { first, second, factor }
}

fn exact_quotient(n: Nat, factor: Nat) -> Nat {
  claim if floats_are_exact() { result.value() * factor.value() == n.value() }
  claim if n.value() > 0 { result.value() > 0 }

  quotient = if 1 <= factor.limbs.size <= 2 {
    short_exact_quotient(n, as_u128(factor))
  } else {
    division = divide(n, factor)
    if division.remainder.is_zero() { division.quotient } else { none }
  }

  quotient else panic("a common divisor didn't divide its number")
}

pub inline fn is_one(n: Nat) -> Bool {
  claim result == (n.value() == 1)

  proof n.equals_by_value(Nat { limbs: [1] })
  n.limbs.size == 1 and n.limbs[0] == 1
}

// The claims above are written in terms of these definitions, which are never compiled.

pub spec fn is_canceled(found: Canceled?, a: Int, b: Int) -> Bool {
  parts = found else return are_coprime(a, b)
  parts.factor.value() == euclid_gcd(a, b)
    and are_rests(parts.first.value(), parts.second.value(), a, b)
}

pub spec fn keeps_positive(found: Canceled?, a: Int, b: Int) -> Bool {
  parts = found else return true
  (a == 0 or parts.first.value() > 0) and (b == 0 or parts.second.value() > 0)
}

pub proof fn Canceled.holds_quotients(self, a: Int, b: Int) {
  require a >= 0, b > 0, is_canceled(self, a, b)
  claim @first.value() == a / euclid_gcd(a, b) and @second.value() == b / euclid_gcd(a, b)
}
