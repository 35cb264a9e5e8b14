// Compares two fractions, by their leading bits wherever those decide it.
import big { Nat }
import ./arithmetic/product { two_products }

const word_base = F64(1 << 32) * F64(1 << 32)

// A part's estimate is within 2^-51 of it, so each side's is within 2^-49. This is twice the sum.
const doubt = 1.0 / F64(1 << 47)

// Returns -1, 0 or 1, as a/b is less than, equal to or greater than c/d. None of them may be 0.
pub inline fn compare_ratios(a: Nat, b: Nat, c: Nat, d: Nat) -> Int {
  require not a.is_zero(), not b.is_zero(), not c.is_zero(), not d.is_zero()

  // That's a d against c b, and a product has the words of both its factors, or one fewer.
  extra_words = a.limbs.size + d.limbs.size - c.limbs.size - b.limbs.size
  if extra_words.abs() >= 2 { return extra_words.sign() }

  left = estimate(a) * estimate(d) * [1.0 / word_base, 1.0, word_base][extra_words + 1]
  right = estimate(c) * estimate(b)
  if (left - right).abs() > doubt * right { return 2 * Int(left > right) - 1 }

  compare_in_full(a, b, c, d)
}

fn compare_in_full(a: Nat, b: Nat, c: Nat, d: Nat) -> Int {
  if b == d { return a.compare(c) }

  (left, right) = two_products(a, d, c, b)
  left.compare(right)
}

// The two leading words, or a single word followed by zeros. Lengths can't be predicted, so a mask
// chooses and not a branch.
inline fn estimate(n: Nat) -> F64 {
  require not n.is_zero()

  size = n.limbs.size
  next = n.limbs[max(size - 2, 0)] & (u64(0) -% u64(Int(size >= 2)))
  F64(n.limbs[size - 1]) * word_base + 2.0 * F64(Int(next >> 1))
}
