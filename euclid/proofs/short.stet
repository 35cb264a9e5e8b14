part of short

// Stein's algorithm starts by setting aside the twos that both numbers have.
proof fn twos_set_aside(x: Int, i: Int, y: Int, j: Int) {
  require x % 2 == 1, y % 2 == 1, i >= 0, j >= 0
  claim euclid_gcd(x * (1 << i), y * (1 << j)) == euclid_gcd(x, y) * (1 << min(i, j))

  if i >= j {
    twos_are_ignored(x, y, i - j)
    divisors.gcd_scales(x * (1 << (i - j)), y, 1 << j)
  } else {
    twos_are_ignored(y, x, j - i)
    divisors.gcd_step(y, x, 0)
    divisors.gcd_step(y * (1 << (j - i)), x, 0)
    divisors.gcd_scales(x, y * (1 << (j - i)), 1 << i)
  }
}

proof fn twos_are_ignored(x: Int, y: Int, twos: Int) {
  require x >= 0, y % 2 == 1, twos >= 0
  claim euclid_gcd(x * (1 << twos), y) == euclid_gcd(x, y)

  words.power_is_shift(twos)
  divisors.odd_is_coprime(y, twos)
  divisors.gcd_ignores(x, y, 1 << twos)
}

proof fn stein_step(x: Int, y: Int, odd: Int, twos: Int) {
  require x % 2 == 1, y % 2 == 1, odd >= 0, twos >= 0, odd * (1 << twos) == (x - y).abs()
  claim euclid_gcd(odd, min(x, y)) == euclid_gcd(x, y)

  twos_are_ignored(odd, min(x, y), twos)
}

proof fn twos_fit(n: U128, twos: Int) {
  require 0 <= twos < 128, n.value() * (1 << twos) < 1 << 128
  claim n.shl(twos).value() == n.value() * (1 << twos)

  cases twos
}

proof fn gap_has_same_zeros(x: u64, y: u64) {
  require x != y
  claim (x -% y).trailing_zeros() & 63 == u64(max(x, y) - min(x, y)).trailing_zeros() by bits
}
