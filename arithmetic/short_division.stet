// Divides a long number by one or two words, with multiplications alone.
part proofs/short_division, proofs/exact_quotient

import big { Nat, limbs_value, place_value, power }
import u128 { U128, mul_wide }
import ./rows { bits_from }
import ./words {
  odd_part, power_divides_multiples, power_is_shift, power_of_words, trailing_zeros, trimmed,
  value_of_padded, value_of_short, value_splits, weight,
}

// Two vectors' worth, so that one is multiplied while the other waits.
const fold_lanes = 16

// With fewer words, setting up the lanes costs more than it saves.
const min_lane_words = 64

pub fn short_remainder(words: [u64], word: u64) -> u64 {
  claim result == limbs_value(words) % word

  require word > 1

  if word >> 30 == 0 and words.size >= min_lane_words {
    folded_remainder(folded_to_row(words, u32(word)), word)
  } else {
    folded_remainder(words, word)
  }
}

// Returns a row of words that have the same remainder. Each is folded by halves, in a lane of its
// own.
simd fn folded_to_row(words: [u64], divisor: u32) -> [u64; fold_lanes] {
  claim limbs_value(result) % divisor == limbs_value(words) % divisor

  require 1 < divisor < 1 << 30

  // These are 2^32, 2^1024 and 2^1056 modulo the divisor, so four terms add up to less than 2^64.
  half_weight = u32((u64(1) << 32) % divisor)
  var low_weight = half_weight
  for i in 0..5 {
    invariant low_weight < divisor and congruent(low_weight, place_value(1 << i), divisor)

    proof big.place_value_of_sum(1 << i, 1 << i)
    low_weight = u32(u64(low_weight) * low_weight % divisor)
  }

  high_weight = u32(u64(low_weight) * half_weight % divisor)
  proof weights_multiply(low_weight, half_weight, weight(fold_lanes), 1 << 32, divisor)

  weights = [
    [u64(half_weight); fold_lanes],
    [u64(low_weight); fold_lanes],
    [u64(high_weight); fold_lanes],
  ]

  whole_rows = words.size / fold_lanes
  var folded = [u64(0); fold_lanes]
  for k in 0..fold_lanes { folded[k] = words.get(whole_rows * fold_lanes + k) else 0 }
  proof value_of_padded(words[whole_rows * fold_lanes..], folded)
  for i in reverse 0..whole_rows {
    // The row stands for all the words that have been folded into it.
    invariant congruent(limbs_value(folded), limbs_value(words[i * fold_lanes..]), divisor)

    next = words[i * fold_lanes..][..fold_lanes]
    spec before = folded
    for k in 0..fold_lanes {
      invariant every j in 0..k {
        congruent(folded[j], next[j] + weight(fold_lanes) * before[j], divisor)
      }

      proof lane_holds(next[k], folded[k], half_weight, low_weight, high_weight, divisor)
      folded[k] = folded_word(next[k], folded[k], weights[0][k], weights[1][k], weights[2][k])
    }

    proof row_holds(folded, words[i * fold_lanes..], before, divisor)
  }

  folded
}

inline fn folded_word(next: u64, folded: u64, half: u64, low: u64, high: u64) -> u64 {
  proved require max(half, max(low, high)) < 1 << 30
  claim result == lane_sum(next, folded, half, low, high)

  proof product_grows(next >> 32, half, 1 << 32, 1 << 30)
  proof product_grows(low_half(folded), low, 1 << 32, 1 << 30)
  low_half(next)
    +% (next >> 32) * low_half(half)
    +% low_half(folded) * low_half(low)
    +% (folded >> 32) * low_half(high)
}

inline fn low_half(word: u64) -> u64 { u64(u32.wrap(word)) }

// Folds the words into two that have the same remainder, and divides only those.
simd fn folded_remainder(words: [u64], word: u64) -> u64 {
  claim result == limbs_value(words) % word

  require word > 1

  // These are the powers of 2^64, modulo the word. The sum of the first two is below 2^64, so a
  // fold of one word can't overflow. A fold of four can't if the word is below 2^61.
  w1 = next_weight(1, word)
  w2 = next_weight(w1, word)
  in_fours = if words.size >= 16 and word >> 61 == 0 { words.size / 4 } else { 0 }

  var folded = U128 {}
  for at, next in reverse words[4 * in_fours..] {
    // The two words stand for all those that have been folded into them.
    invariant congruent(folded.value(), limbs_value(words[4 * in_fours + at..]), word)

    proof one_word_folds(folded, words[4 * in_fours + at..], w1, w2, word)
    folded = mul_add(folded.high, w2, mul_add(folded.low, w1, U128 { low: next }))
  }

  if in_fours > 0 {
    w3 = next_weight(w2, word)
    w4 = next_weight(w3, word)
    w5 = next_weight(w4, word)
    proof later_weights(w2, w3, w4, w5, word)
    for i in reverse 0..in_fours {
      proof four_words_fold(folded, words[4 * i..], [w1, w2, w3, w4, w5], word)
      four = words[4 * i..][..4]
      fresh =
        mul_add(four[3], w3, mul_add(four[2], w2, mul_add(four[1], w1, U128 { low: four[0] })))
      folded = mul_add(folded.high, w5, mul_add(folded.low, w4, fresh))
    }
  }

  wide_remainder(folded, word)
}

inline fn wide_remainder(n: U128, word: u64) -> u64 {
  claim result == n.value() % word

  require word > 0

  (low, remainder) = (n.high % word).div_wide(n.low, word)
  proof division_is_unique(n.value(), word, n.high / word * (1 << 64) + low, remainder)
  remainder
}

inline fn next_weight(last: u64, word: u64) -> u64 {
  claim result == last * (1 << 64) % word

  require last < word

  last.div_wide(0, word).1
}

// No caller's sum overflows.
inline fn mul_add(a: u64, b: u64, plus: U128) -> U128 {
  proved require plus.value() + a * b < 1 << 128
  claim result.value() == plus.value() + a * b

  plus.wrapping_add(mul_wide(a, b))
}

// Returns n / divisor, or none if that leaves a remainder. An exact quotient can be worked out from
// its lowest words up, by multiplying by the divisor's inverse (Jebelean, 1993).
pub simd fn short_exact_quotient(n: Nat, divisor: U128) -> Nat? {
  claim if result is some(quotient) { quotient.value() * divisor.value() == n.value() }

  require divisor != U128 {}

  twos = divisor.trailing_zeros()
  if n.is_zero() { return Nat.zero() }
  zeros = trailing_zeros(n)
  if zeros < twos { return none }

  odd = odd_part(divisor)
  var words = shifted_pairs(n.limbs[twos / 64..], twos % 64)
  proof power_divides_multiples(n.value(), twos, zeros)
  proof words_shift_down(n.limbs, twos)
  proof power_is_shift(twos)
  prove limbs_value(words) * (1 << twos) == n.value()

  is_exact = if odd.high == 0 {
    divide_by_odd_word(edit words, odd.low)
  } else {
    divide_by_odd(edit words, odd)
  }

  if not is_exact { return none }
  trimmed(words)
}

// The words shifted down, and padded to an even number.
inline fn shifted_pairs(words: [u64], bits: Int) -> List<u64> {
  claim limbs_value(result) == limbs_value(words) / (1 << bits) and result.size % 2 == 0

  require words.size >= 1, 0 <= bits < 64

  var shifted = List.filled(words.size.round_up(2), u64(0))
  for i in 0..words.size - 1 { shifted[i] = bits_from(words[i], words[i + 1], bits) }

  shifted[words.size - 1] = words[words.size - 1] >> bits
  proof bits_shift_down(words, shifted[..words.size], bits)
  proof value_of_padded(shifted[..words.size], shifted)
  shifted
}

// Returns whether nothing is left over.
inline fn divide_by_odd(edit words: [u64], odd: U128) -> Bool {
  proved require odd.low % 2 == 1, words.size % 2 == 0
  claim if result { limbs_value(words) * odd.value() == limbs_value(old words) }

  inverse = inverse_of(odd)
  var owed = U128 {}
  for i in 0..words.size / 2 {
    // The words so far are the quotient's, apart from what they owe the rest.
    invariant is_divided((old words)[..2 * i], words[..2 * i], odd.value(), 0, owed.value())
    invariant words[2 * i..] == (old words)[2 * i..]

    spec owed_before = owed.value()
    divide_wide_pair(edit words[2 * i..][..2], odd, inverse, edit owed)
    proof division_goes_on(
      (old words)[..2 * i + 2],
      words[..2 * i + 2],
      odd.value(),
      0,
      owed_before,
      owed.value(),
    )
  }

  owed == U128 {}
}

inline fn divide_wide_pair(edit pair: [u64], odd: U128, inverse: U128, edit owed: U128) {
  proved require is_inverse(inverse, odd.value())
  claim is_divided(old pair, pair, odd.value(), (old owed).value(), owed.value())

  require pair.size == 2

  proof value_of_short(pair)
  both = U128 { high: pair[1], low: pair[0] }
  quotient = both.wrapping_sub(owed).wrapping_mul(inverse)
  proof inverse_divides(both.wrapping_sub(owed).value(), inverse, odd.value())
  (pair[0], pair[1]) = (quotient.low, quotient.high)
  owed = high_half(quotient, odd, u64(Int(both.less(owed))))
}

// The same, for one word. Each pair of words waits for the last, so a long number's two halves go
// side by side. What the lower half will owe the upper is the upper's remainder.
inline fn divide_by_odd_word(edit words: [u64], odd: u64) -> Bool {
  proved require odd % 2 == 1, words.size % 2 == 0
  claim if result { limbs_value(words) * odd == limbs_value(old words) }

  if odd <= 1 { return true }

  inverse = inverse_of(U128 { low: odd })
  middle = if words.size >= 2 * min_lane_words { words.size / 4 * 2 } else { 0 }
  expected = if middle == 0 { 0 } else { short_remainder(words[middle..], odd) }

  var lower: u64 = 0, upper = expected
  spec first = old words
  for half in 0..middle / 2 {
    spec n = 2 * half

    // Each half is divided as far as n, and the upper began by owing what the lower should leave.
    invariant is_divided(first[..n], words[..n], odd, 0, lower)
    invariant is_divided(first[middle..middle + n], words[middle..middle + n], odd, expected, upper)
    invariant words[n..middle] == first[n..middle] and words[middle + n..] == first[middle + n..]

    i = 2 * half
    spec (lower_before, upper_before) = (lower, upper)
    divide_pair(edit words[i..][..2], odd, inverse, edit lower)
    divide_pair(edit words[middle + i..][..2], odd, inverse, edit upper)
    proof division_goes_on(first[..i + 2], words[..i + 2], odd, 0, lower_before, lower)
    proof division_goes_on(
      first[middle..middle + i + 2],
      words[middle..middle + i + 2],
      odd,
      expected,
      upper_before,
      upper,
    )
  }

  for half in middle..words.size / 2 {
    spec n = 2 * half

    invariant words[n..] == first[n..]

    i = 2 * half
    spec upper_before = upper
    divide_pair(edit words[i..][..2], odd, inverse, edit upper)
    proof division_goes_on(
      first[middle..i + 2],
      words[middle..i + 2],
      odd,
      expected,
      upper_before,
      upper,
    )
  }

  proof if lower == expected { divisions_join(first, words, middle, odd, 0, lower, upper) }
  lower == expected and upper == 0
}

// The product's second word has to equal the dividend's, which shows its carry without multiplying
// the first.
inline fn divide_pair(edit pair: [u64], odd: u64, inverse: U128, edit owed: u64) {
  proved require is_inverse(inverse, odd)
  claim is_divided(old pair, pair, odd, old owed, owed)

  require pair.size == 2

  proof value_of_short(pair)
  both = U128 { high: pair[1], low: pair[0] }
  rest = both.wrapping_sub(U128 { low: owed })
  quotient = rest.wrapping_mul(inverse)
  (pair[0], pair[1]) = (quotient.low, quotient.high)

  top = mul_wide(quotient.high, odd)
  proof carry_shows(quotient, odd, top, rest)
  owed = top.high +% u64(Int(rest.high > both.high)) +% u64(Int(rest.high < top.low))
  proof value_of_short(pair)
}

// The inverse modulo 2^128. The first guess is right to five bits, and each of Newton's steps
// doubles that.
inline fn inverse_of(odd: U128) -> U128 {
  proved require odd.low % 2 == 1
  claim is_inverse(result, odd.value())

  var low = (3 *% odd.low) ^ 2
  proof first_guess_holds(odd.low)
  for i in 0..4 {
    // Four of those five bits are enough to reach 64.
    invariant (odd.low * low - 1) % (1 << (4 << i)) == 0

    proof newton_step(odd.low, low, i)
    low = low *% (2 -% odd.low *% low)
  }

  proof last_newton_step(odd, low, odd.wrapping_mul(U128 { low }))
  U128 { high: (0 -% odd.wrapping_mul(U128 { low }).high) *% low, low }
}

// Returns a b / 2^128 + extra.
inline fn high_half(a: U128, b: U128, extra: u64) -> U128 {
  proved require extra <= 1
  claim result.value() == a.value() * b.value() / (1 << 128) + extra

  proof word_products_fit(a, b)
  first = mul_add(a.low, b.high, U128 { low: mul_wide(a.low, b.low).high })
  second = mul_add(a.high, b.low, U128 { low: first.low })
  mul_add(a.high, b.high, U128 { low: first.high }.wrapping_add(U128 { low: extra }))
    .wrapping_add(U128 { low: second.high })
}
