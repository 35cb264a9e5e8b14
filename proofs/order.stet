part of order

proof fn size_bounds(n: Nat) {
  require n.limbs.size > 0
  claim weight(n.limbs.size - 1) <= n.value() < weight(n.limbs.size)

  big.value_upper_bound(n.limbs)
  words.value_splits(n.limbs, n.limbs.size - 1)
}

proof fn more_words_is_larger(a: Nat, d: Nat, c: Nat, b: Nat) {
  spec (more, fewer) = (a.limbs.size + d.limbs.size - 2, c.limbs.size + b.limbs.size)

  require a.limbs.size > 0, b.limbs.size > 0, c.limbs.size > 0, d.limbs.size > 0, more >= fewer

  claim a.value() * d.value() > c.value() * b.value()

  size_bounds(a)
  big.place_value_of_sum(2 * (a.limbs.size - 1), 2 * (d.limbs.size - 1))
  big.place_value_of_sum(2 * c.limbs.size, 2 * b.limbs.size)
  big.place_value_of_sum(2 * fewer, 2 * (more - fewer))
  product_grows(weight(a.limbs.size - 1), weight(d.limbs.size - 1), a.value(), d.value())
  product_grows(c.value(), b.value(), weight(c.limbs.size) - 1, weight(b.limbs.size))
}

proof fn leading_bits_are_near(limbs: [u64], found: Estimate, shift: Int) {
  spec top = limbs.size - 1

  require top >= 0, 0 <= shift < 64, found.length == 64 * limbs.size - shift
  require found.bits == (limbs[top] * (1 << 64) + (limbs.get(top - 1) else 0)) / (1 << (64 - shift))

  claim found.is_of(big.limbs_value(limbs), 1)

  spec dropped = 1 << (64 - shift)
  words.leading_words(limbs, top)
  words.power_of_words(top, 64 - shift)
  prove three_words(limbs, top) + 1 <= (found.bits + 1) * dropped * (1 << 64)
  mul_monotonic(found.bits * dropped * (1 << 64), three_words(limbs, top), weight(top))
}

proof fn estimates_multiply(x: Estimate, a: Int, y: Estimate, b: Int, found: Estimate) {
  require x.is_of(a, 1), y.is_of(b, 1), min(x.bits, y.bits) >= 1 << 63
  require found.bits == x.bits * y.bits / (1 << 64), found.length == x.length + y.length
  claim found.is_of(a * b, doubt) and found.bits >= 1 << 62

  spec (p, q) = (power(2, x.length), power(2, y.length))
  big.exponents_add(2, x.length, y.length)
  product_grows(1 << 63, 1 << 63, x.bits, y.bits)
  product_grows(x.bits * p, y.bits * q, a * (1 << 64), b * (1 << 64))
  product_grows(a * (1 << 64), b * (1 << 64), (x.bits + 1) * p, (y.bits + 1) * q)
  mul_monotonic(found.bits * (1 << 64), x.bits * y.bits, p * q)
  mul_monotonic((x.bits + 1) * (y.bits + 1) + 1, (found.bits + doubt) * (1 << 64), p * q)
}

proof fn more_bits_is_larger(x: Estimate, a: Int, y: Estimate, b: Int) {
  require x.is_of(a, doubt), y.is_of(b, doubt), y.bits >= 1 << 62
  require x.bits_at(y.length) > y.bits_at(x.length) + doubt
  claim a > b

  spec gap = (x.length - y.length).abs()
  spec step = 1 << min(gap, 63)
  big.exponents_add(2, min(x.length, y.length), gap)
  big.power_of_two_is_monotonic(min(gap, 63), gap)
  words.power_is_shift(min(gap, 63))
  if x.length >= y.length {
    prove y.bits + doubt <= x.bits * step
  } else {
    prove gap < 63 and (y.bits + doubt) * step <= x.bits
  }
}
