part of short_division

// Whether some words have been replaced with their quotient's. The words below took `owed` from
// them, and they take `owing` from the words above.
spec fn is_divided(before: [u64], after: [u64], odd: Int, owed: Int, owing: Int) -> Bool {
  before.size == after.size
    and limbs_value(after) * odd + owed == limbs_value(before) + owing * weight(before.size)
}

spec fn is_inverse(inverse: U128, odd: Int) -> Bool {
  odd > 0 and (odd * inverse.value() - 1) % (1 << 128) == 0
}

proof fn divisions_join(
  before: [u64],
  after: [u64],
  at: Int,
  odd: Int,
  owed: Int,
  passed: Int,
  owing: Int,
) {
  require 0 <= at <= before.size, before.size == after.size
  require is_divided(before[..at], after[..at], odd, owed, passed)
  require is_divided(before[at..], after[at..], odd, passed, owing)
  claim is_divided(before, after, odd, owed, owing)

  value_splits(before, at)
  value_splits(after, at)
  big.place_value_of_sum(2 * at, 2 * (before.size - at))
}

proof fn division_goes_on(
  before: [u64],
  after: [u64],
  odd: Int,
  owed: Int,
  passed: Int,
  owing: Int,
) {
  require before.size >= 2, before.size == after.size
  require is_divided(before[..before.size - 2], after[..before.size - 2], odd, owed, passed)
  require is_divided(before[before.size - 2..], after[before.size - 2..], odd, passed, owing)
  claim is_divided(before, after, odd, owed, owing)

  divisions_join(before, after, before.size - 2, odd, owed, passed, owing)
}

proof fn inverse_divides(n: Int, inverse: U128, odd: Int) {
  require 0 <= n < 1 << 128, is_inverse(inverse, odd)
  claim n * inverse.value() % (1 << 128) * odd % (1 << 128) == n
}

proof fn carry_shows(quotient: U128, odd: u64, top: U128, rest: U128) {
  require top.value() == quotient.high * odd, quotient.value() * odd % (1 << 128) == rest.value()

  spec carried = top.high + Int(rest.high < top.low)
  claim quotient.value() * odd == rest.value() + carried * (1 << 128)
  claim carried < (1 << 64) - 1

  spec low = quotient.low * odd
  spec second = low / (1 << 64) + top.low
  spec kept = second % (1 << 64) * (1 << 64) + low % (1 << 64)
  division_is_unique(quotient.value() * odd, 1 << 128, top.high + second / (1 << 64), kept)
  prove second / (1 << 64) == Int(rest.high < top.low)
}

proof fn word_products_fit(a: U128, b: U128) {
  spec most = ((1 << 64) - 1) * ((1 << 64) - 1)
  claim max(max(a.low * b.low, a.low * b.high), max(a.high * b.low, a.high * b.high)) <= most
  claim a.value() * b.value() <= ((1 << 128) - 1) * ((1 << 128) - 1)
}

proof fn first_guess_holds(odd: u64) {
  require odd % 2 == 1
  claim (odd * ((3 *% odd) ^ 2) - 1) % 16 == 0

  spec guess = (3 *% odd) ^ 2
  prove (odd % 16 * (guess % 16) - 1) % 16 == 0
}

proof fn newton_step(odd: u64, guess: u64, i: Int) {
  require 0 <= i < 4, (odd * guess - 1) % (1 << (4 << i)) == 0
  claim (odd * (guess *% (2 -% odd *% guess)) - 1) % (1 << (4 << (i + 1))) == 0

  spec factor = 2 -% odd *% guess
  spec next = guess *% factor
  spec first_wrap = (factor - (2 - odd * guess)) / (1 << 64)
  spec second_wrap = guess * factor / (1 << 64)
  spec error = (odd * guess - 1) / (1 << (4 << i))
  prove odd * next - 1
    == (odd * guess * first_wrap - odd * second_wrap) * (1 << 64)
      - (odd * guess - 1) * (odd * guess - 1)
  prove (odd * guess - 1) * (odd * guess - 1) == error * error * (1 << (4 << (i + 1)))
}

proof fn last_newton_step(odd: U128, low: u64, found: U128) {
  require odd.low % 2 == 1, (odd.low * low - 1) % (1 << 64) == 0
  require found.value() == odd.value() * low % (1 << 128)
  claim is_inverse(U128 { high: (0 -% found.high) *% low, low }, odd.value())

  spec error = (odd.low * low - 1) / (1 << 64)
  spec above = error + odd.high * low - odd.value() * low / (1 << 128) * (1 << 64)
  division_is_unique(found.value(), 1 << 64, above, 1)
  prove found.low == 1
}

proof fn words_shift_down(words: [u64], bits: Int) {
  require 0 <= bits, bits / 64 <= words.size
  claim limbs_value(words[bits / 64..]) / (1 << (bits % 64)) == limbs_value(words) / power(2, bits)

  value_splits(words, bits / 64)
  power_of_words(bits / 64, bits % 64)
}

proof fn bits_shift_down(words: [u64], shifted: [u64], bits: Int) {
  require words.size >= 1, shifted.size == words.size, 0 <= bits < 64
  require shifted[words.size - 1] == words[words.size - 1] / (1 << bits)
  require every i in 0..words.size - 1 {
    shifted[i] == words[i] / (1 << bits) + words[i + 1] % (1 << bits) * (1 << (64 - bits))
  }

  decreases words.size
  claim limbs_value(shifted) * (1 << bits) + words[0] % (1 << bits) == limbs_value(words)
  claim limbs_value(shifted) == limbs_value(words) / (1 << bits)

  if words.size > 1 {
    bits_shift_down(words[1..], shifted[1..], bits)
    shift_of_sum(64 - bits, bits)
  }
}
