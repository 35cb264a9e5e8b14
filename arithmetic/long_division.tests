import random
import ../helpers/nats { any_nat, extreme_nat, nat }

fn expect_plain_division(dividend: Nat, divisor: Nat) {
  if dividend.limbs.size < divisor.limbs.size { return }
  expect dividend.div_rem(divisor) == long_divide(dividend, divisor)
}

test "it agrees with the big library, on and around a multiple" (seed: u64) {
  var rng = random.new(seed)
  divisor = any_nat(edit rng, rng.below(30)).shr(rng.below(64)).add(nat(1))
  multiple = any_nat(edit rng, rng.below(30)).mul(divisor)
  largest = divisor.checked_sub(nat(1)) else panic("it's positive")
  for rest in [nat(0), nat(1), divisor.shr(1), largest, any_nat(edit rng, divisor.limbs.size)] {
    expect_plain_division(multiple.add(rest), divisor)
  }
}

// Each digit of the quotient is then about half the base, and each of the divisor is the largest.
test "digits stay exact when every step pushes them the same way" {
  divisor = nat(1).shl(row_bits * 6).checked_sub(nat(1)) else panic("it's positive")
  var quotient = nat(0)
  digit = each(u64(1 << 47) - 1, u64(1 << 47) + 1, u64(mask))
  for _ in 0..80 { quotient = quotient.shl(digit_bits).add(nat(digit)) }
  expect_plain_division(quotient.mul(divisor), divisor)
  expect_plain_division(quotient.shl(row_bits * 6), divisor)
}

// Each product of these digits has both halves at nearly half the base, and with the same sign. So
// the remainder's digits grow by nearly the base at every step, which is the worst case.
test "digits stay exact when they grow as fast as they can" {
  var divisor = nat(0), quotient = nat(0)
  for _ in 0..6 * lanes { divisor = divisor.shl(digit_bits).add(nat((1 << 48) - 16)) }

  for _ in 0..14 * lanes { quotient = quotient.shl(digit_bits).add(nat((15 << 43) + 1)) }

  expect_plain_division(quotient.mul(divisor).add(divisor.shr(each(3, 5, 8))), divisor)
}

// A digit grows for as long as it takes to climb the divisor, so that has to have many rows.
test "digits stay exact for long runs of extreme digits" (seed: u64) {
  var rng = random.new(seed)
  divisor = extreme_nat(edit rng, digit_bits, lanes * (5 + rng.below(8))).add(nat(1))
  quotient = extreme_nat(edit rng, digit_bits, lanes * (5 + rng.below(8)))
  expect_plain_division(quotient.mul(divisor), divisor)
  expect_plain_division(quotient.shl(divisor.bit_length()), divisor)
}
