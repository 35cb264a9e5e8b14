import random
import ../euclid/plain { any_nat, nat }

fn expect_plain_division(dividend: Nat, divisor: Nat) {
  if dividend.limbs.size < divisor.limbs.size { return }
  expect dividend.div_rem(divisor) == long_divide(dividend, divisor)
}

test "it agrees with the big library, on and around a multiple" (seed: u64) {
  var rng = random.new(seed)
  divisor = any_nat(edit rng, rng.below(30)).shr(rng.below(64)).add(nat(1))
  multiple = any_nat(edit rng, rng.below(30)).mul(divisor)
  largest = divisor.checked_sub(nat(1)) else panic("it's positive")
  for rest in [nat(0), nat(1), divisor.shr(1), largest, any_nat(edit rng, divisor.limbs.size)] {
    expect_plain_division(multiple.add(rest), divisor)
  }
}

// Each digit of the quotient is then about half the base, and each of the divisor is the largest.
test "digits stay exact when every step pushes them the same way" {
  divisor = nat(1).shl(row_bits * 6).checked_sub(nat(1)) else panic("it's positive")
  var quotient = nat(0)
  digit = each(u64(1 << 47) - 1, u64(1 << 47) + 1, u64(mask))
  for _ in 0..80 { quotient = quotient.shl(digit_bits).add(nat(digit)) }
  expect_plain_division(quotient.mul(divisor), divisor)
  expect_plain_division(quotient.shl(row_bits * 6), divisor)
}
