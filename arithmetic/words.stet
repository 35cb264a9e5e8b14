// What a number's words say about its value.
import big { Nat, limbs_value, place_value, power }
import u128 { U128 }
import ./rows { bits_from }

// The `big` library has this too, but claims nothing about it.
pub inline fn trailing_zeros(n: Nat) -> Size {
  claim n.value() % power(2, result) == 0 and n.value() / power(2, result) % 2 == 1

  require not n.is_zero()

  at = n.limbs.find_where(word => word != 0) else panic("the top word isn't 0")
  zeros = n.limbs[at].trailing_zeros()
  proof zeros_below(n.limbs, at, zeros)
  64 * at + zeros
}

// Shifts out the zeros at the end.
pub inline fn odd_part(n: U128) -> U128 {
  claim if n != U128 {} {
    result.low % 2 == 1 and result.value() * (1 << n.trailing_zeros()) == n.value()
  }

  if n.low == 0 {
    proof if n.high != 0 { odd_word_of(n.high) }
    proof shift_of_sum(64, n.high.trailing_zeros())
    return U128 { low: n.high >> (n.high.trailing_zeros() & 63) }
  }

  shift = n.low.trailing_zeros()
  U128 { high: n.high >> shift, low: bits_from(n.low, n.high, shift) }
}

// The number that has these words, which may end in zeros.
pub inline fn trimmed(take words: List<u64>) -> Nat {
  claim result.value() == limbs_value(words)

  while words.last() == 0 {
    proof big.prefix_value_step(words, words.size - 1)
    words.pop()
  }

  Nat { limbs: words }
}

// The rest is for proofs, and is never compiled.

// What a 1 in the word at this position is worth.
pub spec fn weight(at: Int) -> Int { place_value(2 * at) }

pub proof fn power_is_shift(n: Int) {
  require n >= 0
  claim power(2, n) == 1 << n

  if n > 0 { power_is_shift(n - 1) }
}

pub proof fn width_bounds(word: u64) {
  spec width = word.bit_width()
  claim word < 1 << width and (word == 0 or word >= 1 << (width - 1))
}

pub proof fn power_of_words(at: Int, bits: Int) {
  require at >= 0, bits >= 0
  claim power(2, 64 * at + bits) == weight(at) * (1 << bits)

  big.limb_place_value(at)
}

pub proof fn value_splits(words: [u64], at: Int) {
  require 0 <= at <= words.size
  claim limbs_value(words) == limbs_value(words[..at]) + weight(at) * limbs_value(words[at..])
  claim limbs_value(words[..at]) < weight(at)

  big.value_of_concat(words[..at], words[at..])
}

pub proof fn value_of_short(words: [u64]) {
  require words.size <= 2
  claim limbs_value(words) == (words.get(0) else 0) + (1 << 64) * (words.get(1) else 0)
}

// The word at `top` and the two below it, as one number. There are zeros beyond either end.
pub spec fn three_words(words: [u64], top: Int) -> Int {
  (words.get(top) else 0) * (1 << 128)
    + (words.get(top - 1) else 0) * (1 << 64)
    + (words.get(top - 2) else 0)
}

pub proof fn leading_words(words: [u64], top: Int) {
  require top >= 0, words.size <= top + 1

  spec (leading, scaled) = (three_words(words, top), limbs_value(words) * (1 << 128))
  claim leading * weight(top) <= scaled < (leading + 1) * weight(top)

  if top < 2 {
    value_of_short(words)
  } else if words.size < top - 2 {
    big.value_upper_bound(words)
    big.place_value_of_sum(2 * words.size, 2 * (top - 2 - words.size))
    big.place_value_of_sum(2 * (top - 2), 4)
  } else {
    value_splits(words, top - 2)
    big.place_value_of_sum(2 * (top - 2), 4)
  }
}

// Zeros at the top add nothing.
pub proof fn value_of_padded(words: [u64], padded: [u64]) {
  require words.size <= padded.size
  require every i in 0..padded.size { padded[i] == (words.get(i) else 0) }
  claim limbs_value(padded) == limbs_value(words)
}

pub proof fn power_divides_multiples(n: Int, fewer: Int, more: Int) {
  require n >= 0, 0 <= fewer <= more, n % power(2, more) == 0
  claim n / power(2, fewer) * power(2, fewer) == n

  big.exponents_add(2, fewer, more - fewer)
}

pub proof fn odd_word_of(word: u64) {
  require word != 0

  spec twos = word.trailing_zeros()
  claim twos < 64 and (word >> twos) % 2 == 1 and (word >> twos) * (1 << twos) == word
}

proof fn zeros_below(words: [u64], at: Int, zeros: Int) {
  require 0 <= at < words.size, every word in words[..at] { word == 0 }
  require 0 <= zeros < 64, words[at] % (1 << zeros) == 0, words[at] / (1 << zeros) % 2 == 1

  spec unit = power(2, 64 * at + zeros)
  claim limbs_value(words) % unit == 0 and limbs_value(words) / unit % 2 == 1

  big.value_split_at_limb(words, at)
  big.value_of_zeros(words[..at])
  power_of_words(at, zeros)
  shift_of_sum(zeros, 63 - zeros)
  spec odd = words[at] / (1 << zeros) + 2 * ((1 << (63 - zeros)) * limbs_value(words[at + 1..]))
  division_is_unique(limbs_value(words), unit, odd, 0)
}
