// Long numbers as digits that are held in floats. A fused multiply-add gives both halves of a
// product exactly, for eight digits at a time, where integer instructions would manage one.
import big { Nat }
import ../arithmetic/rows { lanes, whole }

pub const digit_bits = 51
pub const base = F64(1 << digit_bits)

// A digit may be negative, and up to twice the base. So a pass never has to follow a carry further
// than the next digit.
pub const max_digit = 2.0 * base

// Returns `size` digits: a row of zeros, then the number's from the lowest, and then more zeros.
pub fn digits_of(n: Nat, size: Size) -> List<F64> {
  var digits = List.filled(size, 0.0)
  for i, edit digit in digits[lanes..lanes + n.bit_length().ceil_div(digit_bits)] {
    at = i *% digit_bits
    (word, shift) = (at >> 6, at & 63)
    bits = (n.limbs[word] >> shift) | (((n.limbs.get(word + 1) else 0) <<% 1) <<% (63 - shift))
    digit = F64(Int(bits & ((1 << digit_bits) - 1)))
  }

  digits
}

// Follows the carries at last. Returns none if the digits add up to a negative number.
pub fn number_of(digits: [F64]) -> Nat? {
  var words = List.filled((digits.size + 1) * digit_bits / 64 + 2, u64(0))
  var carry = 0, word: u64 = 0, filled = 0, size = 0
  for i in 0..=digits.size {
    total = carry +% whole(digits.get(i) else 0.0)
    bits = u64(total & ((1 << digit_bits) - 1))
    carry = total >> digit_bits

    // Whether this fills the word can't be predicted, so the word is stored either way.
    word |= bits <<% (filled & 63)
    words[size] = word
    is_full = filled + digit_bits >= 64
    word = if is_full { bits >> ((64 - filled) & 63) } else { word }
    size += Int(is_full)
    filled = (filled + digit_bits) & 63
  }

  if carry != 0 { return none }
  words[size] = word
  while words.last() == 0 { words.pop() }
  Nat { limbs: words }
}
