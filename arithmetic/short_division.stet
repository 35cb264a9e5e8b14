// Divides a long number by one or two words, with multiplications alone.
import big { Nat }
import u128 { U128, mul_wide }
import ./rows { bits_from }

// Folds n into two words that have the same remainder, and divides only those.
pub simd fn short_remainder(n: Nat, word: u64) -> u64 {
  require word > 1

  // These are the powers of 2^64, modulo the word. The sum of the first two is below 2^64, so a
  // fold of one word can't overflow. A fold of four can't if the word is below 2^61.
  w1 = next_weight(1, word)
  w2 = next_weight(w1, word)
  in_fours = if n.limbs.size >= 16 and word >> 61 == 0 { n.limbs.size / 4 } else { 0 }

  var folded = U128 {}
  for next in reverse n.limbs[4 * in_fours..] {
    folded = mul_add(folded.high, w2, mul_add(folded.low, w1, U128 { low: next }))
  }

  if in_fours > 0 {
    w3 = next_weight(w2, word)
    w4 = next_weight(w3, word)
    w5 = next_weight(w4, word)
    for i in reverse 0..in_fours {
      four = n.limbs[4 * i..][..4]
      fresh =
        mul_add(four[3], w3, mul_add(four[2], w2, mul_add(four[1], w1, U128 { low: four[0] })))
      folded = mul_add(folded.high, w5, mul_add(folded.low, w4, fresh))
    }
  }

  (folded.high % word).div_wide(folded.low, word).1
}

inline fn next_weight(weight: u64, word: u64) -> u64 { weight.div_wide(0, word).1 }

inline fn mul_add(a: u64, b: u64, plus: U128) -> U128 { plus.wrapping_add(mul_wide(a, b)) }

// Returns n / divisor, or none if that leaves a remainder. An exact quotient can be worked out from
// its lowest words up, by multiplying by the divisor's inverse (Jebelean, 1993).
pub simd fn short_exact_quotient(n: Nat, divisor: U128) -> Nat? {
  tested claim if result is some(quotient) {
    quotient.value() * (Int(divisor.high) * (1 << 32) * (1 << 32) + Int(divisor.low)) == n.value()
  }

  require divisor != U128 {}

  twos = divisor.trailing_zeros()
  if n.is_zero() { return Nat.zero() }
  if (n.trailing_zeros() else 0) < twos { return none }

  odd = divisor.shr(twos)
  var words = shifted_pairs(n.limbs[twos / 64..], twos % 64)

  // The first call is compiled for a divisor of one word.
  is_exact = if odd.high == 0 {
    divide_by_odd(edit words, U128 { low: odd.low })
  } else {
    divide_by_odd(edit words, odd)
  }

  if not is_exact { return none }
  while words.last() == 0 { words.pop() }
  Nat { limbs: words }
}

// The words shifted down, and padded to an even number.
inline fn shifted_pairs(words: [u64], bits: Int) -> List<u64> {
  require words.size >= 1, 0 <= bits < 64

  var shifted = List.filled(words.size.round_up(2), u64(0))
  for i in 0..words.size - 1 { shifted[i] = bits_from(words[i], words[i + 1], bits) }

  shifted[words.size - 1] = words[words.size - 1] >> bits
  shifted
}

// Returns whether nothing is left over.
inline fn divide_by_odd(edit words: [u64], odd: U128) -> Bool {
  inverse = inverse_of(odd)
  var owed = U128 {}
  for i in 0..words.size / 2 {
    edit pair = words[2 * i..][..2]
    both = U128 { high: pair[1], low: pair[0] }
    quotient = both.wrapping_sub(owed).wrapping_mul(inverse)
    (pair[0], pair[1]) = (quotient.low, quotient.high)
    owed = high_half(quotient, odd, u64(Int(both.less(owed))))
  }

  owed == U128 {}
}

// The inverse modulo 2^128. The first guess is right to five bits, and each of Newton's steps
// doubles that.
inline fn inverse_of(odd: U128) -> U128 {
  var low = (3 *% odd.low) ^ 2
  for _ in 0..4 { low = low *% (2 -% odd.low *% low) }
  U128 { high: (0 -% odd.wrapping_mul(U128 { low }).high) *% low, low }
}

// Returns a b / 2^128 + extra.
inline fn high_half(a: U128, b: U128, extra: u64) -> U128 {
  first = mul_add(a.low, b.high, U128 { low: mul_wide(a.low, b.low).high })
  second = mul_add(a.high, b.low, U128 { low: first.low })
  mul_add(a.high, b.high, U128 { low: first.high }.wrapping_add(U128 { low: extra }))
    .wrapping_add(U128 { low: second.high })
}
