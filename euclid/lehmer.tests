import random
import ../helpers/nats { any_nat, coprime_pair, extreme_nat, nat }
import ./digits { digit_bits }
import ./plain { plain_gcd }

test "small divisors" {
  expect gcd(nat(0), nat(0)) == nat(0)
  expect gcd(nat(0), nat(7)) == nat(7)
  expect gcd(nat(12), nat(18)) == nat(6)
  expect gcd(nat(1).shl(200), nat(0)) == nat(1).shl(200)
  expect gcd(nat(1).shl(200), nat(24)) == nat(8)
}

test "it agrees with the plain algorithm on any numbers" (a: Nat, b: Nat) {
  expect gcd(a, b) == plain_gcd(a, b)
}

test "it agrees with the plain algorithm on runs of zeros and ones" (seed: u64) {
  var rng = random.new(seed)
  factor = any_nat(edit rng, 1 + rng.below(3))
  a = any_nat(edit rng, rng.below(8)).mul(factor)
  b = any_nat(edit rng, rng.below(8)).mul(factor)
  expect gcd(a, b) == plain_gcd(a, b)
  expect gcd(a, b, split_bits: 16) == plain_gcd(a, b)
  expect gcd(a, a) == a
  expect gcd(a, a.add(b)) == plain_gcd(a, b)
}

test "it finds a planted factor behind awkward quotients" (seed: u64) {
  var rng = random.new(seed)
  (a, b) = coprime_pair(edit rng, 1 + rng.below(1500))
  factor = any_nat(edit rng, rng.below(4)).add(nat(1))
  expect gcd(a.mul(factor), b.mul(factor)) == factor
  expect gcd(a.mul(factor), b.mul(factor), split_bits: 40) == factor
}

test "it agrees with the plain algorithm on long runs of a pass's extreme digits" (seed: u64) {
  var rng = random.new(seed)
  count = 3 + rng.below(24)
  (a, b) = (extreme_nat(edit rng, digit_bits, count), extreme_nat(edit rng, digit_bits, count))
  (x, y) = coprime_pair(edit rng, rng.below(400))
  expect gcd(a, b) == plain_gcd(a, b)
  expect gcd(a.mul(x), a.mul(y)) == a
}
