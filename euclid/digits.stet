// Long numbers as digits that are held in floats. A fused multiply-add gives both halves of a
// product exactly, for eight digits at a time, where integer instructions would manage one.
import big { Nat }
import ../arithmetic/rows { bits_from, lanes, low_digit, whole }
import ../arithmetic/words { trimmed }

pub const digit_bits = 51
pub const base = F64(1 << digit_bits)

// A digit may be negative, and up to twice the base. So a pass never has to follow a carry further
// than the next digit.
pub const max_whole_digit = 2 << digit_bits
pub const max_digit = F64(max_whole_digit)

// Returns `size` digits: a row of zeros, then the number's from the lowest, and then more zeros.
pub simd fn digits_of(n: Nat, size: Size) -> List<F64> {
  var digits = List.filled(size, 0.0)
  for i in 0..n.bit_length().ceil_div(lanes * digit_bits) {
    at = i * lanes * digit_bits
    words = row_of_words(n.limbs, at / 64)

    // The words are shifted so that the row starts at bit 0, and then each digit has a fixed place.
    var lined_up = [u64(0); lanes]
    for k in 0..lanes {
      lined_up[k] = bits_from(words[k], words[min(k + 1, lanes - 1)], at % 64)
    }

    edit row = digits[(i + 1) * lanes..][..lanes]
    for k in 0..lanes {
      place = k * digit_bits
      bits = bits_from(lined_up[place / 64], lined_up[place / 64 + 1], place % 64)
      row[k] = low_digit(bits, digit_bits)
    }
  }

  digits
}

// There are zeros after the end.
inline fn row_of_words(words: [u64], at: Size) -> [u64; lanes] {
  var row = [u64(0); lanes]
  if at + lanes <= words.size {
    for k in 0..lanes { row[k] = words[at + k] }
  } else {
    for k in 0..lanes { row[k] = words.get(at + k) else 0 }
  }

  row
}

// Follows the carries at last. Returns none if the digits add up to a negative number.
pub fn nat_of_digits(digits: [F64]) -> Nat? {
  var words = List.filled((digits.size + 1) * digit_bits / 64 + 2, u64(0))
  var carry = 0, word: u64 = 0, filled = 0, size = 0
  for i in 0..=digits.size {
    total = carry + whole(digits.get(i) else 0.0)
    bits = u64(total & ((1 << digit_bits) - 1))
    carry = total >> digit_bits

    // Whether this fills the word can't be predicted, so the word is stored either way.
    word |= bits <<% (filled & 63)
    words[size] = word
    is_full = filled + digit_bits >= 64
    word = if is_full { bits >> ((64 - filled) & 63) } else { word }
    size += Int(is_full)
    filled = (filled + digit_bits) & 63
  }

  if carry != 0 { return none }
  words[size] = word
  trimmed(words)
}
