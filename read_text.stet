// Reads a fraction from text. A decimal's denominator is a power of ten, so it's put in lowest
// terms without a search for a common divisor. text_syntax.stet defines what the text means.
part of fractions

import system
import u128 { U128, mul_wide }
import ./arithmetic/words { trailing_zeros, weight }
import ./powers { power_of_five }

// The largest exponent that's read, of either sign. It keeps short text from using up the memory.
const max_exponent = 1_000_000

const exponent_marks = ascii_set("eE")

// Up to this many digits are read a word at a time. The `big` library is faster for long text.
const max_short_digits = 400

// The most digits that always fit in a word.
const word_digits = 19

const powers_of_ten: List<u64> = List.filled_by(word_digits + 1, n => u64(10).pow(n))

// This is all of `Fraction.parse`, which has its claims.
inline fn read_fraction(text: Str) -> Fraction
    fails NotAFraction | DivisionByZero | ExponentOutOfRange {
  is_negative = text.starts_with("-")
  unsigned = if is_negative or text.starts_with("+") { text[1..] } else { text }

  if unsigned.cut('/') is (above, some(below)) {
    (numerator, denominator) = (read_digits(above), read_digits(below))
    if denominator.is_zero() { fail DivisionByZero {} }
    in_lowest_terms(is_negative, numerator, denominator)
  } else {
    // Looking for an exponent only after this saves a pass over text that has none.
    read_decimal(is_negative, unsigned) catch _ {
      at = unsigned.bytes.find_in(exponent_marks) else fail NotAFraction {}
      read_scientific(is_negative, unsigned[..at], unsigned[at + 1..])
    }
  }
}

// Malformed text is refused as that, whatever its exponent, and neither refusal waits for
// arithmetic.
fn read_scientific(is_negative: Bool, mantissa: Str, exponent_text: Str) -> Fraction
    fails NotAFraction | ExponentOutOfRange {
  spec written = (decimal_parts(mantissa), parsed_int(exponent_text))
  claim match written {
    (some(_), some(e)) => if e.abs() > max_exponent { fails ExponentOutOfRange } else { succeeds }
    else => fails NotAFraction
  }

  claim if succeeds and floats_are_exact() and written is (some((n, d)), some(e)) {
    result.has_value(with_sign(is_negative, n) * power(10, e), d * power(10, -e))
  }

  if not (is_decimal(mantissa) and is_integer(exponent_text)) { fail NotAFraction {} }

  if exponent_text.to_int() is some(exponent) and -max_exponent <= exponent <= max_exponent {
    return times_power_of_ten(read_decimal(is_negative, mantissa), exponent)
  }

  fail ExponentOutOfRange { limit: max_exponent }
}

inline fn read_decimal(is_negative: Bool, unsigned: Str) -> Fraction fails NotAFraction {
  claim succeeds == (decimal_parts(unsigned) is not none)
  claim if succeeds and floats_are_exact() and decimal_parts(unsigned) is some((n, d)) {
    result.has_value(with_sign(is_negative, n), d)
  }

  if unsigned.cut('.') is (whole, some(places)) {
    (magnitude, denominator) = reduced_decimal(whole, places) else fail NotAFraction {}
    Fraction { numerator: signed(is_negative, magnitude), denominator }
  } else {
    whole_number(signed(is_negative, read_digits(unsigned)))
  }
}

fn read_digits(digits: Str) -> Nat fails NotAFraction {
  claim succeeds == is_number(digits)
  claim if succeeds { result.value() == value_of_digits(digits, 10) }

  if digits.is_empty() { fail NotAFraction {} }
  nat_of_text(digits, "") else fail NotAFraction {}
}

// Whether the text is one or more digits, with at most one point before, among or after them.
fn is_decimal(text: Str) -> Bool {
  (whole, after_point) = text.cut('.')
  places = after_point else ""
  whole.size + places.size > 0 and has_only_digits(whole) and has_only_digits(places)
}

// Whether the text is an optional sign and one or more digits.
fn is_integer(text: Str) -> Bool {
  claim result == (parsed_int(text) is not none)

  digits = if text.starts_with("-") or text.starts_with("+") { text[1..] } else { text }
  not digits.is_empty() and has_only_digits(digits)
}

fn has_only_digits(text: [u8]) -> Bool { text.all(c => c.is_digit()) }

// Returns the numerator and denominator of whole.places, or none unless they're all digits, and
// there's at least one.
fn reduced_decimal(whole: Str, all_places: Str) -> (Nat, Nat)? {
  spec digits = whole.bytes + all_places.bytes
  claim (result is not none) == (digits.size > 0 and are_digits(whole) and are_digits(all_places))
  claim if result is some((_, d)) { d.value() > 0 }
  claim if floats_are_exact() and result is some((n, d)) {
    n.value() * power(10, all_places.size) == value_of_digits(digits, 10) * d.value()
      and are_coprime(n.value(), d.value())
  }

  if whole.is_empty() and all_places.is_empty() { return none }

  var count = all_places.size
  while count > 0 and all_places[count - 1] == '0' { count -= 1 }

  places = all_places[..count]

  // With no 0 at its end, a number can be a multiple of 2 or of 5, but not of both.
  numerator = try nat_of_text(whole, places)
  parts = if count > 0 and places[count - 1] == '5' {
    over_ten_by_fives(numerator, count)
  } else {
    over_ten_by_twos(numerator, count)
  }

  proof if floats_are_exact() {
    zeros_are_dropped(whole, all_places, count, parts.0.value(), parts.1.value())
  }

  parts
}

// Puts an odd number over 10^count, in lowest terms.
inline fn over_ten_by_fives(n: Nat, count: Size) -> (Nat, Nat) {
  proved require n.value() % 2 == 1
  claim result.1.value() > 0
  claim if floats_are_exact() {
    is_over_ten(result.0.value(), result.1.value(), n.value(), count)
  }

  (above, below) = lowest_terms(n, power_of_five(count, 0))
  proof if floats_are_exact() { fives_cancel(n.value(), count, above.value(), below.value()) }
  (above, below.shl(count))
}

// The same, for a number that has no 5 to cancel.
inline fn over_ten_by_twos(take n: Nat, count: Size) -> (Nat, Nat) {
  spec value = (old n).value()
  proved require count == 0 or value % 5 != 0
  claim result.1.value() > 0 and is_over_ten(result.0.value(), result.1.value(), value, count)

  zeros = if n.is_zero() { 0 } else { trailing_zeros(n) }
  twos = min(zeros, count)
  proof words.power_divides_multiples(value, twos, zeros)
  if twos > 0 { n = n.shr(twos) }
  proof twos_cancel(value, count, twos, n.value())
  (n, power_of_five(count, count - twos))
}

// The number that two runs of digits make together, or none if there's anything else in them.
fn nat_of_text(first: Str, second: Str) -> Nat? {
  claim (result is not none) == (are_digits(first) and are_digits(second))
  claim if result is some(n) { n.value() == value_of_digits(first.bytes + second.bytes, 10) }

  size = first.size + second.size
  if size > max_short_digits { return Nat.parse_decimal(first + second, system.no_limit) }

  var limbs = List<u64>()
  limbs.reserve(size / word_digits + 1)
  if not (add_digits(edit limbs, first) and add_digits(edit limbs, second)) { return none }
  proof digits_join(first, second)
  Nat { limbs }
}

// Returns false at anything but a digit.
inline fn add_digits(edit limbs: List<u64>, digits: [u8]) -> Bool {
  spec before = limbs_value(old limbs)
  claim result == are_digits(digits)
  claim if result {
    limbs_value(limbs) == before * power(10, digits.size) + value_of_digits(digits, 10)
  }

  var at = 0
  while at < digits.size {
    invariant limbs_value(limbs) == before * power(10, at) + value_of_digits(digits[..at], 10)

    chunk = digits[at..min(at + word_digits, digits.size)]
    proof chunk_fits(chunk)
    scale_and_add(edit limbs, powers_of_ten[chunk.size], chunk.to_u64() else return false)
    proof digits_join(digits[..at], chunk)
    proof big.exponents_add(10, at, chunk.size)
    at += chunk.size
  }

  true
}

inline fn scale_and_add(edit limbs: List<u64>, factor: u64, extra: u64) {
  claim limbs_value(limbs) == limbs_value(old limbs) * factor + extra

  var carry = extra
  for i in 0..limbs.size {
    invariant limbs.size == (old limbs).size and limbs[i..] == (old limbs)[i..]
    invariant limbs_value(limbs[..i]) + carry * weight(i)
      == limbs_value((old limbs)[..i]) * factor + extra

    total = mul_wide(limbs[i], factor).wrapping_add(U128 { low: carry })
    proof big.limb_and_carry_value(i, total.low, total.high, limbs[i] * factor + carry)
    proof big.prefix_value_step(old limbs, i)
    (limbs[i], carry) = (total.low, total.high)
    proof big.prefix_value_step(limbs, i)
  }

  proof big.value_after_push(limbs, carry)
  if carry != 0 { limbs.push(carry) }
}

// The claims above are written in terms of this definition, which is never compiled.

// Whether n/d is value / 10^count in lowest terms.
spec fn is_over_ten(n: Int, d: Int, value: Int, count: Int) -> Bool {
  n * power(10, count) == value * d and are_coprime(n, d)
}
