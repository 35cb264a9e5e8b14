// Finds the closest fraction within a limit on its denominator, from the continued fraction.
import big { Nat }
import u128 { U128, mul_wide }
import ./arithmetic/product { product }
import ./arithmetic/quotient { divide }
import ./closest_short { closest_short }
import ./euclid/run { Run }
import ./word_ratio { nat_of }

// Returns the numerator and denominator, in lowest terms, of the closest fraction to n/d whose
// denominator is at most `limit`. n/d has to be in lowest terms itself.
//
// The answer is the last convergent within the limit, or else the fraction on the other side of
// n/d that adds as many of that convergent's parts as will fit to those of the one before. The two
// are neighbors in the Farey sequence, so nothing within the limit lies between them.
pub fn closest_ratio(n: Nat, d: Nat, limit: Nat) -> (Nat, Nat) {
  require not limit.is_zero(), limit.compare(d) < 0

  whole = divide(n, d)
  if limit.to_u64() is some(word)
      and word < 1 << 62
      and closest_short(whole.remainder, d, Int(word)) is some((above, below)) {
    return (scaled(whole.quotient, u64(below), u64(above)), Nat.from_u64(u64(below)))
  }

  state = last_convergent(whole.remainder, d, limit)

  count = divide(minus(limit, state.v0), state.v1).quotient
  other_denominator = state.v0.add(product(count, state.v1))
  other_remainder = minus(state.larger, product(count, state.smaller))

  // Each is as far from n/d as its remainder over its denominator, divided by d. In a tie, the
  // convergent has the smaller denominator, or else both are whole and it's the smaller number.
  if product(state.smaller, other_denominator).compare(product(other_remainder, state.v1)) <= 0 {
    (product(whole.quotient, state.v1).add(state.u1), state.v1)
  } else {
    other_numerator = state.u0.add(product(count, state.u1))
    (product(whole.quotient, other_denominator).add(other_numerator), other_denominator)
  }
}

// Runs Euclid's algorithm until one more step would take v1 over the limit. That happens before
// the remainders run out, since v1 would then be d.
fn last_convergent(n: Nat, d: Nat, limit: Nat) -> Run {
  // d is v1 larger + v0 smaller, so v1 can't pass the limit while the remainders are above this.
  var state = Run(d, n)
  state.advance(d.bit_length() - limit.bit_length())

  // That leaves only a few steps.
  loop {
    division = state.divide()
    if state.v0.add(product(division.quotient, state.v1)).compare(limit) > 0 { return state }
    state.take_step(division)
  }
}

// Returns n factor + extra.
fn scaled(n: Nat, factor: u64, extra: u64) -> Nat {
  word = n.to_u64() else return n.mul(Nat.from_u64(factor)).add(Nat.from_u64(extra))
  nat_of(mul_wide(word, factor).wrapping_add(U128 { low: extra }))
}

fn minus(a: Nat, b: Nat) -> Nat { a.checked_sub(b) else panic("a run went past its limit") }
