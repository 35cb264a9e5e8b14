import random
import ../helpers/nats { any_nat, nat }

test "a number is read back from its digits" (seed: u64) {
  var rng = random.new(seed)
  n = any_nat(edit rng, rng.below(60))
  expect nat_of_digits(digits_of(n, lanes + 80)[lanes..]) == n
}

test "digits may be negative or over the base, but their total may not be negative" {
  expect nat_of_digits([-1.0, 1.0]) == nat((1 << digit_bits) - 1)
  expect nat_of_digits([max_digit, max_digit]) == nat(1).shl(103).add(nat(1 << 52))
  expect nat_of_digits([-max_digit, 2.0]) == nat(0)
  expect nat_of_digits([-max_digit, 1.0]) is none
}
