// Checks numbers of up to a few million bits, which take paths that short ones don't, against
// identities whose answers are known without computing a common divisor.
import big { Nat }
import fractions { Fraction }
import random
import ../helpers/nats { few_runs_nat, nat, random_nat }
import ../helpers/ratios { ratio, whole }
import ./verdict { check }

// Returns F(n) and F(n + 1).
fn fibonacci(n: u64) -> (Nat, Nat) {
  var a = Nat.zero(), b = nat(1)
  for bit in reverse 0..n.bit_width() {
    odd = a.mul(a).add(b.mul(b))
    even = a.mul(b.shl(1).checked_sub(a) else panic("the sequence rises"))
    (a, b) = if ((n >> bit) & 1) == 0 { (even, odd) } else { (odd, even.add(odd)) }
  }

  (a, b)
}

// Every quotient is 1, which takes the most steps.
fn check_fibonacci() {
  common = fractions.gcd(fibonacci(3_000_000).0, fibonacci(2_999_000).0)
  check("gcd(F(m), F(n)) is F(gcd(m, n))", common == fibonacci(1000).0)

  (a, b) = fibonacci(2_000_000)
  (c, d) = fibonacci(1_000_000)
  check("the closest to a Fibonacci ratio is another", ratio(b, a).closest_big(c) == ratio(d, c))
}

// Every quotient is huge, so no guess from leading words is ever certain.
fn check_all_ones() {
  check(
    "gcd(2^m - 1, 2^n - 1) is 2^gcd(m, n) - 1",
    fractions.gcd(all_ones(987 * 3001), all_ones(610 * 3001)) == all_ones(3001),
  )
}

fn all_ones(bits: Size) -> Nat {
  nat(1).shl(bits).checked_sub(nat(1)) else panic("2^n is positive")
}

// Powers of different primes have ordinary quotients, and no common factor.
fn check_powers() {
  (a, b) = (nat(3).pow(600_000), nat(5).pow(400_000))
  factor = nat(7).pow(200_000)
  x = ratio(a.mul(factor), b.mul(factor))
  check("a long factor is canceled", x.numerator.magnitude == a and x.denominator == b)

  y = ratio(b, factor.mul(nat(15)))
  check("(x + y) - y is x", x.add(y).sub(y) == x)
  check("(x y) / y is x", x.mul(y).div(y) == x)
  check("text is read back", Fraction.parse("{x}") == x)

  // Two fractions with denominators of at most b differ by at least 1 / b^2.
  nearby = x.add(ratio(nat(1), b.mul(b).mul(nat(2)).add(nat(1))))
  check("the last bits decide a comparison", x.compare(nearby) == -1 and nearby.compare(x) == 1)
  check("a fraction is recovered from one that's very near it", nearby.closest_big(b) == x)
}

// The `big` library has a gcd of its own, which is quick enough at these lengths.
fn check_against_library() {
  var rng = random.new(1), agrees = true
  for _ in 0..40 {
    parts = [2000, 2000, 500].map(most => {
      words = 1 + rng.below(most)
      random_nat(edit rng, words)
    })

    (a, b) = (parts[0].mul(parts[2]), parts[1].mul(parts[2]))
    agrees = agrees and fractions.gcd(a, b) == a.gcd(b)
  }

  check("gcd agrees with the big library's", agrees)
}

// Whole numbers multiply with nothing to cancel. Digits of half the base are the worst for a
// transform's rounding, and the lengths are around those where the method changes.
fn check_products() {
  var rng = random.new(2), agrees = true
  for (size, other_size) in [
    (40, 40),
    (40, 20_000),
    (511, 512),
    (4095, 4096),
    (4096, 4096),
    (5250, 5250),
    (5251, 5250),
    (8000, 8000),
    (8001, 8001),
  ] {
    for pattern in [
      0,
      0x8000_8000_8000_8000,
      0x7fff_7fff_7fff_7fff,
      0x8000_7fff_8001_7fff,
      u64.max_value(),
    ] {
      a = Nat.from_limbs(List.filled_by(size, _ => if pattern == 0 { rng.next() } else { pattern }))
      b = Nat.from_limbs(List.filled_by(other_size, i => a.limbs[i % size]))
      agrees = agrees and whole(a).mul(whole(b)).numerator.magnitude == a.mul(b)
    }
  }

  check("products agree with the big library's", agrees)
}

// A transform's digits have 16 bits, a long division's 48 and a pass's 51.
fn check_extreme_digits() {
  var rng = random.new(3), agrees = true
  for round in 0..1500 {
    digit_bits = [16, 48, 48, 48, 51][round % 5]
    [a, b, factor] = [0; 3].map(_ => {
      few_runs_nat(edit rng, digit_bits, (1 + rng.below(60)) * 384 / digit_bits)
    }) else panic("there are three")

    agrees = agrees
      and is_reduced_by_library(a.mul(factor), b.mul(factor))
      and is_reduced_by_library(a.mul(factor), factor)
      and is_reduced_by_library(a.shl(b.bit_length()), b)
      and whole(a).mul(whole(b)).numerator.magnitude == a.mul(b)
  }

  check("runs of extreme digits are canceled and multiplied as by the big library", agrees)
}

fn is_reduced_by_library(n: Nat, d: Nat) -> Bool {
  (x, common) = (ratio(n, d), n.gcd(d))
  x.numerator.magnitude.mul(common) == n and x.denominator.mul(common) == d
}

fn main() {
  check_fibonacci()
  check_all_ones()
  check_powers()
  check_against_library()
  check_products()
  check_extreme_digits()
}
