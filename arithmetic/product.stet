// Multiplies by the method that's fastest for the numbers' lengths.
import big { Nat }
import ../trusted { floats_are_exact }
import ./fourier { ComplexRow, max_rows, min_rows, multiply_rows, transform, transform_back }
import ./rows { Row, are_whole, lanes, moved_up, rounder }
import ./threads { both }
import ./words { trimmed }

// A transform treats a number as a polynomial in 2^16, with coefficients from -2^15 to 2^15.
const digit_bits = 16
const base = F64(1 << digit_bits)

// If either factor has fewer words, the `big` library is faster.
const min_transform_words = 40

// For factors with this many words between them, even the worst case of a transform's rounding
// errors stays below 1/2 (Percival, 2003). In practice they stay below 1/16. One from 1/4 to 3/4 is
// noticed, and only costs time.
pub const max_transform_words = 10_500

// A digit may have been given a carry, and the shorter factor has at most half of them.
const max_coefficient =
  (max_transform_words * 64 / digit_bits / 2 + 1) * ((1 << (digit_bits - 1)) + 1).pow(2)

// Percival's bound, to first order. Each level of the three transforms rounds a sum, a complex
// product and a root, which is under 4.5 units of 2^-53, and a row's product adds `lanes` terms.
const worst_error = F64(max_coefficient)
  * (3.0 * 4.5 * F64(max_rows.trailing_zeros()) + 2.0 * F64(lanes)) / F64(1 << 53)

claim worst_error < 0.5

// Two coefficients are added up in one Int, which also has to take a carry.
claim max_coefficient * ((1 << digit_bits) + 1) < 1 << 62

// Up to this many words in the shorter factor, it pays to cut a longer product into pieces.
const max_pieced_words = 8000

// From this many words in each factor, a product is worth a core of its own.
pub const min_threaded_product_words = 64

pub fn product(a: Nat, b: Nat) -> Nat {
  claim if floats_are_exact() { result.value() == a.value() * b.value() }
  claim (result.value() == 0) == (a.value() == 0 or b.value() == 0)

  // allow(may-not-terminate): each level halves the longer factor, until the two fit a transform.
  if a.limbs.size >= b.limbs.size { product_in_order(a, b) } else { product_in_order(b, a) }
}

// Returns a b and c d.
pub fn two_products(a: Nat, b: Nat, c: Nat, d: Nat) -> (Nat, Nat) {
  claim if floats_are_exact() { result.0.value() == a.value() * b.value() }
  claim if floats_are_exact() { result.1.value() == c.value() * d.value() }
  claim if c.value() > 0 and d.value() > 0 { result.1.value() > 0 }

  words = min(min(a.limbs.size, b.limbs.size), min(c.limbs.size, d.limbs.size))
  both(words >= min_threaded_product_words, () => product(a, b), () => product(c, d))
}

// Leaves the longer of a and b until last.
pub fn product_of_three(a: Nat, b: Nat, c: Nat) -> Nat {
  claim if floats_are_exact() { result.value() == a.value() * b.value() * c.value() }
  claim if a.value() > 0 and b.value() > 0 and c.value() > 0 { result.value() > 0 }

  if a.limbs.size <= b.limbs.size { product(product(a, c), b) } else { product(a, product(b, c)) }
}

fn product_in_order(longer: Nat, shorter: Nat) -> Nat {
  claim if floats_are_exact() { result.value() == longer.value() * shorter.value() }
  claim (result.value() == 0) == (longer.value() == 0 or shorter.value() == 0)

  require longer.limbs.size >= shorter.limbs.size

  (long_size, short_size) = (longer.limbs.size, shorter.limbs.size)
  if short_size == 1 and shorter.limbs[0] == 1 { return copy longer }
  if not (min_transform_words <= short_size <= max_pieced_words) { return longer.mul(shorter) }

  if not fits_transform(longer, shorter) {
    cut = long_size / 2 * 64
    return product(longer.shr(cut), shorter).shl(cut).add(product(longer.low_bits(cut), shorter))
  }

  // The library takes over if a coefficient is in doubt. Refusing a 0 as well is what shows that a
  // denominator stays positive, whatever the floats do.
  if transformed_product(longer, shorter) is some(found) and not found.is_zero() { return found }
  longer.mul(shorter)
}

pub inline fn fits_transform(a: Nat, b: Nat) -> Bool {
  a.limbs.size + b.limbs.size <= max_transform_words
}

// Returns none if a coefficient of the product isn't within 1/4 of a whole number.
pub fn transformed_product(a: Nat, b: Nat) -> Nat? {
  tested claim if result is some(found) { found.value() == a.value() * b.value() }

  require fits_transform(a, b)

  // The first half of the digits are the real parts, and the rest are the imaginary parts.
  digits = a.bit_length() / digit_bits + b.bit_length() / digit_bits + 3
  size = max(1 << (digits / (2 * lanes)).bit_width(), min_rows)
  var xs = transformed(a, size)
  multiply_rows(edit xs, transformed(b, size))
  transform_back(edit xs)
  nat_of_coefficients(xs, a.limbs.size + b.limbs.size)
}

simd fn transformed(n: Nat, size: Size) -> List<ComplexRow> {
  var carries = [0.0; lanes]
  var rows = List.filled_by(size, i => {
    ComplexRow { re: digits_at(n.limbs, 2 * i, edit carries), im: [0.0; lanes] }
  })

  for i in 0..min(n.limbs.size / 2 + 1 - size, size) {
    rows[i].im = digits_at(n.limbs, 2 * (size + i), edit carries)
  }

  transform(edit rows)
  rows
}

// The digits of two words. One that's over half the base is made negative, and carries 1.
inline fn digits_at(words: [u64], at: Size, edit carries: Row) -> Row {
  tested claim if are_whole(old carries, 1) { are_whole(result, (1 << (digit_bits - 1)) + 1) }

  if at > words.size { return [0.0; lanes] }

  (low, high) = (words.get(at) else 0, words.get(at + 1) else 0)
  var digits = [0.0; lanes], next = [0.0; lanes]
  for k in 0..lanes {
    digits[k] = F64(Int(((if k < 4 { low } else { high }) >> (k % 4 * digit_bits)) & 0xffff))
    next[k] = digits[k].mul_add(1.0 / base, rounder) - rounder
  }

  carried = moved_up(next, carries)
  for k in 0..lanes { digits[k] = next[k].mul_add(-base, digits[k]) + carried[k] }
  carries = next
  digits
}

// Rounds the coefficients, and follows their carries.
simd fn nat_of_coefficients(rows: [ComplexRow], word_count: Size) -> Nat? {
  scale = 1.0 / F64(rows.size)
  count = min(word_count.ceil_div(2), 2 * rows.size)
  var errors = [0.0; lanes]
  halves = List.filled_by(count, i => {
    half_words(if i < rows.size { rows[i].re } else { rows[i - rows.size].im }, scale, edit errors)
  })

  if errors.any(error => error > 0.25) { return none }

  var words = List.filled(2 * count, u64(0)), carry = 0
  for i, four in halves {
    for j in 0..2 {
      low = four[2 * j] + carry
      high = four[2 * j + 1] + (low >> 32)
      words[2 * i + j] = u64(u32.wrap(low)) | (u64.wrap(high) <<% 32)
      carry = high >> 32
    }
  }

  trimmed(words)
}

// Adds up a row's coefficients in pairs, which fit if none is over `max_coefficient`.
inline fn half_words(row: Row, scale: F64, edit errors: Row) -> [Int; 4] {
  var values = [0; lanes], pairs = [0; 4]
  for k in 0..lanes {
    rounded = row[k].mul_add(scale, rounder)
    error = row[k].mul_add(scale, rounder - rounded).abs()
    errors[k] = if error > errors[k] { error } else { errors[k] }
    values[k] = Int.wrap(rounded.bits() -% rounder.bits())
  }

  for k in 0..4 {
    pairs[k] = values[2 * k] +% (values[2 * k + 1] <<% digit_bits)
  }

  pairs
}
