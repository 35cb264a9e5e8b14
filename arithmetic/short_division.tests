import random
import ../helpers/nats { any_nat, nat }

test "a remainder agrees with the big library's, and no fold overflows" (seed: u64) {
  var rng = random.new(seed)
  all_ones = Nat.from_limbs([u64.max_value(); 23])
  for word in [max(rng.next() >> rng.below(64), 2), (1 << 61) - 1, 1 << 61, u64.max_value() - 58] {
    for n in [any_nat(edit rng, rng.below(30)), all_ones] {
      expect n.div_rem(nat(word))?.remainder == nat(short_remainder(n.limbs, word))
    }
  }
}

test "a small divisor's remainder is found in lanes, and no lane overflows" (seed: u64) {
  var rng = random.new(seed)
  size = min_lane_words + rng.below(20)
  for word in [max(rng.next() >> (34 + rng.below(30)), 2), (1 << 30) - 35, 1 << 30] {
    for n in [any_nat(edit rng, size), Nat.from_limbs(List.filled(size, u64.max_value()))] {
      expect n.div_rem(nat(word))?.remainder == nat(short_remainder(n.limbs, word))
    }
  }
}

test "a quotient is found just when it's exact" (seed: u64) {
  var rng = random.new(seed)
  divisor = any_nat(edit rng, 2).shr(rng.below(128))
  if divisor.is_zero() { return }

  words = U128 { high: divisor.limbs.get(1) else 0, low: divisor.limbs[0] }
  multiple = any_nat(edit rng, rng.below(8)).mul(divisor)
  for n in [multiple, multiple.add(nat(1).shl(rng.below(300))), any_nat(edit rng, rng.below(4))] {
    division = n.div_rem(divisor) else panic("the divisor isn't 0")
    expected: Nat? = if division.remainder.is_zero() { division.quotient } else { none }
    expect short_exact_quotient(n, words) == expected
  }
}

test "a long number is divided in two halves, and a fault in either is found" (seed: u64) {
  var rng = random.new(seed)
  word = max(rng.next() >> rng.below(64), 3) | 1
  quotient = any_nat(edit rng, 2 * min_lane_words + rng.below(6))
  n = quotient.mul(nat(word))
  expect short_exact_quotient(n, U128 { low: word }) == quotient
  expect short_exact_quotient(n.add(nat(1).shl(rng.below(n.bit_length()))), U128 { low: word })
    is none
}
