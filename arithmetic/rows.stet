// Rows of eight floats, which a `simd` function keeps in vector registers.

pub const lanes = 8

pub type Row = [F64; lanes]

pub inline fn row(digits: [F64], at: Size) -> Row {
  require at + lanes <= digits.size

  var found = [0.0; lanes]
  for k in 0..lanes { found[k] = digits[at + k] }
  found
}

// Moves each lane up by one, and brings in the top lane of the row below.
pub inline fn moved_up(digits: Row, below: Row) -> Row {
  var moved = [0.0; lanes]
  for k in 0..lanes {
    moved[k] = if k == 0 { below[lanes - 1] } else { digits[k - 1] }
  }

  moved
}

// Floats near this are 1 apart, so adding it rounds to a whole number.
pub const rounder = 1.5 * F64(1 << 52)

// A digit is always a whole number that fits.
pub inline fn whole(digit: F64) -> Int { digit.to_int() else panic("a digit is out of range") }
