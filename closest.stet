// Finds the closest fraction within a limit on its denominator, from the continued fraction.
import big { Nat }
import u128 { U128, mul_wide }
import ./arithmetic/product { product }
import ./arithmetic/quotient { divide }
import ./closest_short { ShortLimit, closest_short }
import ./euclid/run { Run, is_above }
import ./trusted { floats_are_exact }
import ./neighbors { Convergents, is_closest }
import ./ratio { Ratio, ratio_of }
import ./word_ratio { nat_of }

// Returns the numerator and denominator, in lowest terms, of the closest fraction to n/d whose
// denominator is at most `limit`. n/d has to be in lowest terms itself.
//
// The answer is the last convergent within the limit, or else the fraction on the other side of
// n/d that adds as many of that convergent's parts as will fit to those of the one before. The two
// are neighbors in the Farey sequence, so nothing within the limit lies between them.
pub fn closest_ratio(n: Nat, d: Nat, limit: Nat) -> (Nat, Nat) {
  claim result.1.value() > 0
  claim if floats_are_exact() {
    is_closest(ratio_of(n, d), ratio_of(result.0, result.1), limit.value())
  }

  require not limit.is_zero(), limit.compare(d) < 0

  whole = divide(n, d)
  spec (part, whole_part) = (ratio_of(whole.remainder, d), whole.quotient.value())
  if limit.to_u64() is some(word)
      and ShortLimit.of(word) is some(short_limit)
      and closest_short(whole.remainder, d, short_limit) is some((above, below)) {
    proof neighbors.whole_part_is_added(part, Ratio { top: above, bottom: below }, word, whole_part)
    return (scaled(whole.quotient, u64(below), u64(above)), Nat.from_u64(u64(below)))
  }

  state = last_convergent(whole.remainder, d, limit)

  count = divide(minus(limit, state.v0), state.v1).quotient
  spec run = convergents_of(state)
  proof if floats_are_exact() {
    neighbors.nearer_is_closest(run, part, limit.value(), count.value())
  }

  other_denominator = state.v0.add(product(count, state.v1))
  other_remainder = minus(state.larger, product(count, state.smaller))

  prove if floats_are_exact() {
    other_denominator.value() == run.other(count.value()).bottom
      and other_remainder.value() == run.larger - count.value() * run.smaller
  }

  // Each is as far from n/d as its remainder over its denominator, divided by d. In a tie, the
  // convergent has the smaller denominator, or else both are whole and it's the smaller number.
  if product(state.smaller, other_denominator).compare(product(other_remainder, state.v1)) <= 0 {
    proof if floats_are_exact() {
      neighbors.whole_part_is_added(part, run.last(), limit.value(), whole_part)
    }

    with_whole_part(whole.quotient, state.u1, state.v1)
  } else {
    proof if floats_are_exact() {
      neighbors.whole_part_is_added(part, run.other(count.value()), limit.value(), whole_part)
    }

    other_numerator = state.u0.add(product(count, state.u1))
    with_whole_part(whole.quotient, other_numerator, other_denominator)
  }
}

inline fn with_whole_part(whole: Nat, top: Nat, take bottom: Nat) -> (Nat, Nat) {
  claim result.1 == bottom
  claim if floats_are_exact() {
    ratio_of(result.0, result.1) == ratio_of(top, bottom).plus_whole(whole.value())
  }

  (product(whole, bottom).add(top), bottom)
}

// Runs Euclid's algorithm until one more step would take v1 over the limit. That happens before
// the remainders run out, since v1 would then be d.
fn last_convergent(n: Nat, d: Nat, limit: Nat) -> Run {
  spec x = ratio_of(n, d)
  spec is_sound = floats_are_exact() and n.value() < d.value() and limit.value() > 0
  claim if is_sound {
    is_within(result, x, limit.value()) and convergents_of(result).end_at(x, limit.value())
  }

  // d is v1 larger + v0 smaller, so v1 can't pass the limit while the remainders are above this.
  var state = Run(d, n)
  state.advance(d.bit_length() - limit.bit_length())

  proof if is_sound { floor_keeps_to_limit(state, x, limit.value()) }

  // That leaves only a few steps.
  loop {
    invariant if is_sound { is_within(state, x, limit.value()) }

    division = state.divide()
    proof if is_sound {
      division_is_unique(
        state.larger.value(),
        state.smaller.value(),
        division.quotient.value(),
        division.remainder.value(),
      )
    }

    if state.v0.add(product(division.quotient, state.v1)).compare(limit) > 0 { return state }
    state.take_step(division)
  }
}

// Returns n factor + extra.
fn scaled(n: Nat, factor: u64, extra: u64) -> Nat {
  claim result.value() == n.value() * factor + extra

  word = n.to_u64() else return n.mul(Nat.from_u64(factor)).add(Nat.from_u64(extra))
  nat_of(mul_wide(word, factor).wrapping_add(U128 { low: extra }))
}

fn minus(a: Nat, b: Nat) -> Nat { a.checked_sub(b) else panic("a run went past its limit") }

// The rest is for proofs, and is never compiled.

spec fn convergents_of(run: Run) -> Convergents {
  Convergents {
    larger: run.larger.value(),
    smaller: run.smaller.value(),
    u0: run.u0.value(),
    v0: run.v0.value(),
    u1: run.u1.value(),
    v1: run.v1.value(),
  }
}

// Whether this is a run on x's denominator and numerator that hasn't passed the limit.
spec fn is_within(run: Run, x: Ratio, limit: Int) -> Bool {
  run.is_valid()
    and run.start() == (x.bottom, x.top)
    and run.smaller.value() < run.larger.value()
    and run.v1.value() <= limit
}

proof fn floor_keeps_to_limit(state: Run, x: Ratio, limit: Int) {
  spec floor_bits = big.bit_size(x.bottom) - big.bit_size(limit)

  require state.is_valid(), state.start() == (x.bottom, x.top), limit > 0, floor_bits >= 0
  require state.v1.value() == 1 or is_above(state.larger.value(), state.smaller.value(), floor_bits)

  claim state.v1.value() <= limit

  if state.v1.value() != 1 {
    spec floor = big.power(2, floor_bits)
    big.bit_size_upper_bound(x.bottom)
    big.bit_size_lower_bound(limit)
    big.exponents_add(2, big.bit_size(limit), floor_bits)
    mul_monotonic(2 * floor, state.larger.value(), state.v1.value())
  }
}
