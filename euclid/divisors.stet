// What a greatest common divisor is, and the facts about it that the proofs use. None of this is
// compiled.
import big

pub spec fn euclid_gcd(a: Int, b: Int) -> Int {
  opaque

  decreases max(b, 0)
  claim if a >= 0 { result >= 0 and (result == 0) == (a == 0 and b <= 0) }

  if b <= 0 { a } else { euclid_gcd(b, a % b) }
}

// Whether two numbers, of either sign, have no common factor.
pub spec fn are_coprime(a: Int, b: Int) -> Bool { euclid_gcd(a.abs(), b.abs()) == 1 }

// Bézout's multipliers, with which two numbers add up to their common divisor.
spec fn multipliers(a: Int, b: Int) -> (Int, Int) {
  opaque

  decreases max(b, 0)
  claim result.0 * a + result.1 * b == euclid_gcd(a, b)

  if b <= 0 { return (1, 0) }
  (s, t) = multipliers(b, a % b)
  (t, s - a / b * t)
}

// What's left of two numbers once their common divisor is canceled.
spec fn rests(a: Int, b: Int) -> (Int, Int) {
  opaque

  decreases max(b, 0)
  claim if a >= 0 and b >= 0 {
    result.0 * euclid_gcd(a, b) == a and result.1 * euclid_gcd(a, b) == b
  }

  if b <= 0 { return (1, 0) }
  (x, y) = rests(b, a % b)
  (a / b * x + y, x)
}

// `euclid_gcd` deserves its name: it divides both numbers, and nothing larger does.
pub proof fn gcd_is_greatest(a: Int, b: Int, divisor: Int) {
  require a >= 0, b > 0, divisor > 0

  spec g = euclid_gcd(a, b)
  claim g > 0 and a % g == 0 and b % g == 0
  claim if a % divisor == 0 and b % divisor == 0 { g % divisor == 0 and divisor <= g }
}

// A common divisor that's also a sum of multiples is the greatest.
proof fn gcd_is(a: Int, b: Int, g: Int, rest: (Int, Int), times: (Int, Int)) {
  require a >= 0, b >= 0, g >= 0, a == rest.0 * g, b == rest.1 * g, times.0 * a + times.1 * b == g
  claim euclid_gcd(a, b) == g

  spec (s, t) = multipliers(a, b)
  spec (x, y) = rests(a, b)
  divide_each_other(euclid_gcd(a, b), g, s * rest.0 + t * rest.1, times.0 * x + times.1 * y)
}

proof fn divide_each_other(a: Int, b: Int, j: Int, k: Int) {
  require a >= 0, b >= 0, a == j * b, b == k * a
  claim a == b
}

// Steps that can be undone in whole numbers keep the common divisor.
pub proof fn gcd_is_kept(a: Int, b: Int, c: Int, d: Int, u0: Int, v0: Int, u1: Int, v1: Int) {
  require a >= 0, b >= 0, c >= 0, d >= 0, c == u0 * a + v0 * b, d == u1 * a + v1 * b
  require (u0 * v1 - v0 * u1).abs() == 1
  claim euclid_gcd(c, d) == euclid_gcd(a, b)

  spec sign = u0 * v1 - v0 * u1
  spec (s, t) = multipliers(a, b)
  spec (x, y) = rests(a, b)
  gcd_is(
    c,
    d,
    euclid_gcd(a, b),
    (u0 * x + v0 * y, u1 * x + v1 * y),
    (sign * (s * v1 - t * u1), sign * (t * u0 - s * v0)),
  )
}

// One step of Euclid's algorithm, whatever its quotient. With 0, it only swaps the numbers.
pub proof fn gcd_step(a: Int, b: Int, quotient: Int) {
  require a >= 0, b >= 0, a - quotient * b >= 0
  claim euclid_gcd(b, a - quotient * b) == euclid_gcd(a, b)

  gcd_is_kept(a, b, b, a - quotient * b, 0, 1, 1, -quotient)
}

pub proof fn gcd_of_simple(a: Int) {
  require a >= 0
  claim euclid_gcd(a, 0) == a and euclid_gcd(0, a) == a and euclid_gcd(a, a) == a
  claim euclid_gcd(a, 1) == 1 and euclid_gcd(1, a) == 1
}

pub proof fn gcd_scales(a: Int, b: Int, factor: Int) {
  require a >= 0, b >= 0, factor >= 0
  claim euclid_gcd(a * factor, b * factor) == euclid_gcd(a, b) * factor

  gcd_is(a * factor, b * factor, euclid_gcd(a, b) * factor, rests(a, b), multipliers(a, b))
}

// A factor of one number that has nothing in common with the other changes nothing.
pub proof fn gcd_ignores(a: Int, b: Int, factor: Int) {
  require a >= 0, b >= 0, factor >= 0, are_coprime(factor, b)
  claim euclid_gcd(a * factor, b) == euclid_gcd(a, b)

  spec (s, t) = multipliers(a, b)
  spec (p, q) = multipliers(factor, b)
  spec (x, y) = rests(a, b)
  big.multiply_both_sides(s * a, p * factor + q * b, 1)
  gcd_is(a * factor, b, euclid_gcd(a, b), (x * factor, y), (s * p, t + s * a * q))
}

// Multipliers with which two coprime numbers of either sign add up to 1.
pub spec fn to_one(a: Int, b: Int) -> (Int, Int) {
  opaque

  claim if are_coprime(a, b) { result.0 * a + result.1 * b == 1 }

  (s, t) = multipliers(a.abs(), b.abs())
  (if a < 0 { -s } else { s }, if b < 0 { -t } else { t })
}

pub proof fn coprime_by(a: Int, b: Int, s: Int, t: Int) {
  require s * a + t * b == 1
  claim are_coprime(a, b) and are_coprime(b, a)

  spec (p, q) = (if a < 0 { -s } else { s }, if b < 0 { -t } else { t })
  gcd_is(a.abs(), b.abs(), 1, (a.abs(), b.abs()), (p, q))
}

// Divisors of coprime numbers are coprime.
pub proof fn coprime_parts(a: Int, j: Int, b: Int, k: Int) {
  require are_coprime(a * j, b * k)
  claim are_coprime(a, b) and are_coprime(b, a)

  spec (s, t) = to_one(a * j, b * k)
  coprime_by(a, b, s * j, t * k)
}

pub proof fn coprime_to_product(n: Int, a: Int, b: Int) {
  require are_coprime(n, a), are_coprime(n, b)
  claim are_coprime(n, a * b) and are_coprime(a * b, n)

  spec (s, t) = to_one(n, a)
  spec (p, q) = to_one(n, b)
  coprime_by(n, a * b, s + t * a * p, t * q)
}

pub proof fn coprime_to_power(n: Int, a: Int, count: Int) {
  require are_coprime(n, a), count >= 0
  decreases count
  claim are_coprime(n, big.power(a, count)) and are_coprime(big.power(a, count), n)

  if count > 0 {
    coprime_to_power(n, a, count - 1)
    coprime_to_product(n, a, big.power(a, count - 1))
  }
}

pub proof fn odd_is_coprime(n: Int, twos: Int) {
  require n % 2 == 1, twos >= 0
  claim are_coprime(n, big.power(2, twos)) and are_coprime(big.power(2, twos), n)

  coprime_to_power(n, 2, twos)
}

// Whether x and y are what's left of a and b once their common divisor is canceled.
pub spec fn are_rests(x: Int, y: Int, a: Int, b: Int) -> Bool {
  x * euclid_gcd(a, b) == a and y * euclid_gcd(a, b) == b and are_coprime(x, y)
}

pub proof fn rests_are_coprime(x: Int, y: Int, a: Int, b: Int) {
  require a >= 0, b >= 0, a + b > 0, x * euclid_gcd(a, b) == a, y * euclid_gcd(a, b) == b
  claim are_rests(x, y, a, b) and are_coprime(y, x)

  spec (s, t) = multipliers(a, b)
  coprime_by(x, y, s, t)
}

pub proof fn quotients_are_rests(a: Int, b: Int) {
  require a >= 0, b > 0

  spec g = euclid_gcd(a, b)
  claim g > 0 and b / g > 0 and are_rests(a / g, b / g, a, b)

  gcd_is_greatest(a, b, 1)
  rests_are_coprime(a / g, b / g, a, b)
}
