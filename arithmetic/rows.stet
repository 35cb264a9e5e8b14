// Rows of eight floats, which a `simd` function keeps in vector registers.

pub const lanes = 8

pub type Row = [F64; lanes]

pub inline fn row(digits: [F64], at: Size) -> Row {
  require at + lanes <= digits.size

  var found = [0.0; lanes]
  for k in 0..lanes { found[k] = digits[at + k] }
  found
}

// Moves each lane up by one, and brings in the top lane of the row below.
pub inline fn moved_up(digits: Row, below: Row) -> Row {
  var moved = [0.0; lanes]
  for k in 0..lanes {
    moved[k] = if k == 0 { below[lanes - 1] } else { digits[k - 1] }
  }

  moved
}

// Floats near this are 1 apart, so adding it rounds to a whole number.
pub const rounder = 1.5 * F64(1 << 52)

// A digit is always a whole number that fits.
pub inline fn whole(digit: F64) -> Int { digit.to_int() else panic("a digit is out of range") }

// The 64 bits of two neighboring words that start at bit `shift` of the lower.
pub inline fn bits_from(low: u64, high: u64, shift: Int) -> u64 {
  claim result == low / (1 << shift) + high % (1 << shift) * (1 << (64 - shift))

  require 0 <= shift < 64

  (low >> shift) | ((high <<% 1) <<% (63 - shift))
}

// Returns the lowest `count` bits as a float. They're put straight into the mantissa of 2^52, since
// most processors can't convert a row of words.
pub inline fn low_digit(bits: u64, count: Int) -> F64 {
  require 0 <= count <= 52

  offset = F64(1 << 52)
  F64.from_bits(offset.bits() | (bits & ((u64(1) << count) - 1))) - offset
}

// The claims about digits are written in terms of these definitions, which are never compiled.

pub spec fn is_whole(digit: F64, limit: Int) -> Bool {
  digit == digit.floor() and digit.to_int() is some(n) and n.abs() <= limit
}

pub spec fn are_whole(digits: [F64], limit: Int) -> Bool {
  every digit in digits { is_whole(digit, limit) }
}
