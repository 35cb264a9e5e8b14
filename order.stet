// Compares two fractions, by their leading bits wherever those decide it.
import big { Nat }
import ./arithmetic/product { product }

// Two of these multiply to 124 bits, which leaves an i128 room to line the products up.
const kept_bits = 62

// Returns -1, 0 or 1, as a/b is less than, equal to or greater than c/d. None of them may be 0.
pub fn compare_ratios(a: Nat, b: Nat, c: Nat, d: Nat) -> Int {
  require not a.is_zero(), not b.is_zero(), not c.is_zero(), not d.is_zero()

  if b == d { return a.compare(c) }

  // That's a d against c b, and a product has the bits of both its factors, or one fewer.
  extra_bits = a.bit_length() + d.bit_length() - c.bit_length() - b.bit_length()
  if extra_bits.abs() >= 2 { return extra_bits.sign() }

  (left_low, left_high) = product_bounds(a, d, max(extra_bits, 0))
  (right_low, right_high) = product_bounds(c, b, max(-extra_bits, 0))
  if left_high <= right_low { return -1 }
  if right_high <= left_low { return 1 }

  product(a, d).compare(product(c, b))
}

// On the scale of the factors' leading bits, the product is at least the first of these, and less
// than the second.
fn product_bounds(x: Nat, y: Nat, shift: Int) -> (i128, i128) {
  (x_bits, y_bits) = (leading_bits(x), leading_bits(y))
  ((x_bits * y_bits) << shift, ((x_bits + 1) * (y_bits + 1)) << shift)
}

// A short number is followed by zeros.
fn leading_bits(n: Nat) -> i128 {
  top = n.limbs[n.limbs.size - 1]
  next = n.limbs.get(n.limbs.size - 2) else 0
  ((i128(top) << kept_bits) | i128(next >> (64 - kept_bits))) >> top.bit_width()
}
