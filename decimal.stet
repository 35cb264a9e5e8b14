// Reads digits. A decimal's denominator is a power of ten, so it's put in lowest terms without a
// search for a common divisor.
import big { Nat }
import system
import u128 { U128, mul_wide }
import ./cancel { lowest_terms }

// Up to this many digits are read a word at a time. The `big` library is faster for long text.
const max_short_digits = 400

// The most digits that always fit in a word.
const word_digits = 19

const powers_of_ten: List<u64> = List.filled_by(word_digits + 1, n => u64(10).pow(n))
const powers_of_five: List<Nat> = List.filled_by(100, n => Nat.from_u64(5).pow(n))

// Returns the numerator and denominator of whole.places, or none unless they're all digits, and
// there's at least one.
pub fn parts_of(whole: Str, all_places: Str) -> (Nat, Nat)? {
  tested claim if result is some(parts) { parts.1.value() > 0 }

  if whole.is_empty() and all_places.is_empty() { return none }

  var count = all_places.size
  while count > 0 and all_places[count - 1] == '0' { count -= 1 }
  places = all_places[..count]

  // With no 0 at its end, a number can be a multiple of 2 or of 5, but not of both.
  var numerator = try number_of(whole, places)
  twos = min(numerator.trailing_zeros() else 0, count)
  if twos > 0 { numerator = numerator.shr(twos) }

  if places.ends_with("5") {
    (above, below) = lowest_terms(numerator, power_of_five(count, 0))
    (above, below.shl(count))
  } else {
    (numerator, power_of_five(count, count - twos))
  }
}

// The number that two runs of digits make together, or none if there's anything else in them.
pub fn number_of(first: Str, second: Str) -> Nat? {
  size = first.size + second.size
  if size > max_short_digits { return Nat.parse_decimal(first + second, system.no_limit) }

  var words = List<u64>()
  words.reserve(size / word_digits + 1)
  if not (add_digits(edit words, first) and add_digits(edit words, second)) { return none }
  Nat { limbs: words }
}

// Returns false at anything but a digit.
inline fn add_digits(edit words: List<u64>, digits: [u8]) -> Bool {
  for chunk in digits.chunks(word_digits) {
    var carry = chunk.to_u64() else return false
    for edit word in words {
      total = mul_wide(word, powers_of_ten[chunk.size]).wrapping_add(U128 { low: carry })
      (word, carry) = (total.low, total.high)
    }

    if carry != 0 { words.push(carry) }
  }

  true
}

// Returns 5^n 2^shift.
fn power_of_five(n: Size, shift: Size) -> Nat {
  if n < powers_of_five.size {
    powers_of_five[n].shl(shift)
  } else {
    Nat.from_u64(5).pow(n).shl(shift)
  }
}
