import random
import ./euclid/plain { plain_gcd }
import ./helpers/nats { nat }

// Reads all the digits as one number, and cancels it against a power of ten.
fn plain_parts(whole: Str, places: Str) -> (Nat, Nat)? {
  (numerator, denominator) = (try Nat.parse_decimal(whole + places), nat(10).pow(places.size))
  common = plain_gcd(numerator, denominator)
  ((try numerator.div_rem(common)).quotient, (try denominator.div_rem(common)).quotient)
}

test "a decimal is in lowest terms, however many twos and fives it has" (seed: u64) {
  var rng = random.new(seed)
  n = nat(rng.next() >> rng.below(64)).shl(rng.below(2) * rng.below(150))
  digits = "0".repeat(rng.below(3) * rng.below(40))
    + n.mul(nat(5).pow(rng.below(2) * rng.below(150))).decimal()
  point = rng.below(digits.size + 1)
  expect reduced_decimal(digits[..point], digits[point..])
    == plain_parts(digits[..point], digits[point..])
}

test "text of each length is read, and refused if any one character isn't a digit" {
  size = each(0, 1, 18, 19, 20, 38, 39, 100, max_short_digits - 1, max_short_digits)
  digits = "9".repeat(size)
  expect reduced_decimal("9", digits) == plain_parts("9", digits)
  expect reduced_decimal(digits, "") == plain_parts(digits, "")
  for at in [0, size / 2, min(size, word_digits), size] {
    for other in ["+", "-", " ", "_", "/", ":", "é"] {
      spoiled = digits[..at] + other + digits[at..]
      expect reduced_decimal("1", spoiled) is none and reduced_decimal(spoiled, "0") is none
    }
  }
}
