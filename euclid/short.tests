import random
import ../helpers/nats { any_nat, nat }
import ./plain { plain_gcd }

test "it agrees with the plain algorithm" (seed: u64) {
  var rng = random.new(seed)
  for _ in 0..10 {
    factor = any_nat(edit rng, 2).shr(rng.below(128)).add(nat(1)).shl(rng.below(2) * rng.below(100))
    room = max(0, 128 - factor.bit_length())
    a = any_nat(edit rng, 2).low_bits(room).mul(factor)
    b = any_nat(edit rng, 2).low_bits(rng.below(room + 1)).mul(factor)
    if a.is_zero() or b.is_zero() { continue }
    expect gcd_of_short(a, b) == plain_gcd(a, b) and gcd_of_short(b, a) == plain_gcd(a, b)
  }
}

test "a difference may end in a whole word of zeros" {
  (a, b) = (Nat.from_limbs([3, 9]), Nat.from_limbs([3, 6]))
  expect gcd_of_short(a, b) == nat(3)
  expect gcd_of_short(a, a) == a
}

test "a word divides its long multiples, and the fold doesn't overflow" (n: Nat, any_word: u64) {
  all_ones = Nat.from_limbs([u64.max_value(); 6])
  for word in [max(any_word, 2), (1 << 63) - 1, 1 << 63, (1 << 63) + 1, u64.max_value()] {
    expect gcd_with_word(n, word) == plain_gcd(n, nat(word))
    expect gcd_with_word(n.add(all_ones).mul(nat(word)), word) == nat(word)
  }
}
