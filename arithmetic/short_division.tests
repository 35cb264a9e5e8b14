import random
import ../euclid/plain { any_nat, nat }

test "a remainder agrees with the big library's, and no fold overflows" (seed: u64) {
  var rng = random.new(seed)
  all_ones = Nat.from_limbs([u64.max_value(); 23])
  for word in [max(rng.next() >> rng.below(64), 2), (1 << 61) - 1, 1 << 61, u64.max_value() - 58] {
    for n in [any_nat(edit rng, rng.below(30)), all_ones] {
      expect n.div_rem(nat(word))?.remainder == nat(short_remainder(n, word))
    }
  }
}

test "a quotient is found just when it's exact" (seed: u64) {
  var rng = random.new(seed)
  divisor = any_nat(edit rng, 2).shr(rng.below(128))
  if divisor.is_zero() { return }

  words = U128 { high: divisor.limbs.get(1) else 0, low: divisor.limbs[0] }
  multiple = any_nat(edit rng, rng.below(8)).mul(divisor)
  for n in [multiple, multiple.add(nat(1).shl(rng.below(300))), any_nat(edit rng, rng.below(4))] {
    division = n.div_rem(divisor) else panic("the divisor isn't 0")
    expected: Nat? = if division.remainder.is_zero() { division.quotient } else { none }
    expect short_exact_quotient(n, words) == expected
  }
}
