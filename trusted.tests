// Other tests leave out a claim that takes too many steps, which long numbers do. These give each
// of trusted.stet's claims the steps to be checked in full, at the lengths where it's first used.
// checks/trusted.stet goes on from there.
import random
import ./euclid/plain { plain_gcd }
import ./helpers/nats { any_nat, extreme_nat, nat, random_nat }

test "a transform's claim holds for long factors" {
  set_max_claim_steps(500_000_000)
  var rng = random.new(1)
  for words in [40, 129, 300] {
    for (a, b) in [
      (any_nat(edit rng, words), any_nat(edit rng, 130)),
      (extreme_nat(edit rng, 16, 4 * words), extreme_nat(edit rng, 16, 4 * words)),
    ] {
      expect transformed_product(a, b) == a.mul(b)
    }
  }
}

test "a long division's claims hold for long numbers" {
  set_max_claim_steps(500_000_000)
  var rng = random.new(2)
  for (divisor_words, quotient_words) in [(18, 250), (250, 18), (90, 90)] {
    divisor = extreme_nat(edit rng, 48, divisor_words * 4 / 3).add(nat(1))
    dividend = extreme_nat(edit rng, 48, quotient_words * 4 / 3).add(nat(1)).mul(divisor)
    expect dividend.div_rem(divisor) == long_divide(dividend, divisor)
  }
}

test "the passes' claims hold for long numbers" {
  set_max_claim_steps(500_000_000)
  var rng = random.new(3)

  // From 8 rows of digits, each guess has more than one row of the last pass to finish.
  b = random_nat(edit rng, 60)
  a = b.add(b.shr(1)).add(random_nat(edit rng, 60))
  (larger, smaller) = after_passes(a, b) else panic("random numbers have certain steps")
  expect larger.limbs.size <= 3 and plain_gcd(larger, smaller) == plain_gcd(a, b)
  expect Run(a, b).after_passes(1000).larger.bit_length() < 1064
}
