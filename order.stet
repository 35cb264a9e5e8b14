// Compares two fractions, by their leading bits wherever those decide it.
part proofs/order

import big { Nat, power }
import u128 { mul_wide }
import ./arithmetic/product { two_products }
import ./arithmetic/words { three_words, weight }
import ./fractions { sign_of }
import ./trusted { floats_are_exact }

// A product of two estimates is rounded down by less than this, in its last place.
const doubt = 3

// The leading bits of a number, as a fraction of 2^length that's rounded down to 64 places.
data Estimate { bits: u64, length: Size }

// Returns -1, 0 or 1, as a/b is less than, equal to or greater than c/d. None of them may be 0.
pub inline fn compare_ratios(a: Nat, b: Nat, c: Nat, d: Nat) -> Int {
  claim if floats_are_exact() {
    result == sign_of(a.value() * d.value() - c.value() * b.value())
  }

  require not a.is_zero(), not b.is_zero(), not c.is_zero(), not d.is_zero()

  compare_by_leading_bits(a, d, c, b) else compare_in_full(a, b, c, d)
}

// Compares a d with c b, or returns none if they're too near to tell.
inline fn compare_by_leading_bits(a: Nat, d: Nat, c: Nat, b: Nat) -> Int? {
  spec left = a.value() * d.value()
  spec right = c.value() * b.value()
  claim if result is some(sign) { sign == sign_of(left - right) }

  require not a.is_zero(), not b.is_zero(), not c.is_zero(), not d.is_zero()

  // A product has the words of both its factors, or one fewer.
  extra_words = a.limbs.size + d.limbs.size - c.limbs.size - b.limbs.size
  proof if extra_words >= 2 { more_words_is_larger(a, d, c, b) }
  proof if extra_words <= -2 { more_words_is_larger(c, b, a, d) }
  if extra_words.abs() >= 2 { return extra_words.sign() }

  (first, second) = (estimate_product(a, d), estimate_product(c, b))
  (x, y) = (first.bits_at(second.length), second.bits_at(first.length))
  proof if x > y + doubt { more_bits_is_larger(first, left, second, right) }
  proof if y > x + doubt { more_bits_is_larger(second, right, first, left) }
  if max(x, y) - min(x, y) > doubt { 2 * Int(x > y) - 1 } else { none }
}

fn compare_in_full(a: Nat, b: Nat, c: Nat, d: Nat) -> Int {
  claim if floats_are_exact() and b.value() > 0 {
    result == sign_of(a.value() * d.value() - c.value() * b.value())
  }

  if b == d { return a.compare(c) }

  (left, right) = two_products(a, d, c, b)
  left.compare(right)
}

inline fn estimate_product(a: Nat, b: Nat) -> Estimate {
  claim result.is_of(a.value() * b.value(), doubt) and result.bits >= 1 << 62

  require not a.is_zero(), not b.is_zero()

  (x, y) = (estimate(a), estimate(b))
  found = Estimate { bits: mul_wide(x.bits, y.bits).high, length: x.length + y.length }
  proof estimates_multiply(x, a.value(), y, b.value(), found)
  found
}

// A single word is followed by zeros. Lengths can't be predicted, so a mask chooses and not a
// branch.
inline fn estimate(n: Nat) -> Estimate {
  claim result.is_of(n.value(), 1) and result.bits >= 1 << 63

  require not n.is_zero()

  size = n.limbs.size
  next = n.limbs[max(size - 2, 0)] & (u64(0) -% u64(Int(size >= 2)))
  prove next == (n.limbs.get(size - 2) else 0)
  shift = n.limbs[size - 1].leading_zeros()
  found = Estimate { bits: leading_bits(n.limbs[size - 1], next), length: 64 * size - shift }
  proof leading_bits_are_near(n.limbs, found, shift)
  found
}

inline fn leading_bits(high: u64, low: u64) -> u64 {
  spec shift = high.leading_zeros()
  proved require high != 0
  claim result == (high * (1 << 64) + low) / (1 << (64 - shift)) and result >= 1 << 63 by {
    cases shift
  }

  zeros = high.leading_zeros() & 63
  (high <<% zeros) | ((low >> 1) >> (63 - zeros))
}

// The bits on the scale of another length, if that's the longer.
inline fn Estimate.bits_at(self, length: Size) -> u64 { @bits >> (length - @length).clamp(0, 63) }

// The claims above are written in terms of this definition, which is never compiled.

spec fn Estimate.is_of(self, n: Int, error: Int) -> Bool {
  @bits * power(2, @length) <= n * (1 << 64) < (@bits + error) * power(2, @length)
}
