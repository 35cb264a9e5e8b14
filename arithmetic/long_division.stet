// Long division on digits of 48 bits that are held in floats, eight at a time.
//
// Each digit of the quotient is rounded to the nearest, so it and the remainder may be negative.
// That needs no correction until the end, and carries are only moved on now and then.
import big { Nat, NatDivision }
import ../trusted { is_division }
import ./rows { Row, are_whole, bits_from, is_whole, lanes, low_digit, moved_up, rounder, whole }
import ./words { trimmed }

// Four digits are three words.
const digit_bits = 48
const base = F64(1 << digit_bits)
const mask = (1 << digit_bits) - 1
const row_bits = lanes * digit_bits

const rows_between_carries = 3

// A digit of the quotient is at most half the base, apart from the rounding in its estimate.
const max_multiple = 9 << (digit_bits - 4)

// A step adds one product's lower half to a digit, and the upper half of another.
const step_growth = (1 << (digit_bits - 1)) + max_multiple

// A digit starts below the base, and is no larger after its carry has been moved.
const max_digit = (1 << digit_bits) + rows_between_carries * lanes * step_growth

// Floats hold every whole number up to 2^53. That has to include the divisor's digit, which may be
// added back at the end.
claim max_digit + (1 << digit_bits) <= 1 << 53

// A row of the remainder, less a multiple of the divisor's. `upper` belongs one place higher.
data Difference { lower: Row, upper: Row }

pub simd fn long_divide(dividend: Nat, divisor: Nat) -> NatDivision {
  tested claim is_division(result, dividend.value(), divisor.value())
  tested claim before difference(digits, multiple, _) {
    multiple.abs() <= F64(max_multiple) and are_whole(digits, max_digit)
  }

  require not divisor.is_zero(), dividend.limbs.size >= divisor.limbs.size

  // The divisor is shifted to fill its rows, so that its top digit is at least half the base.
  size = divisor.bit_length().ceil_div(row_bits)
  shift = size * row_bits - divisor.bit_length()
  subtrahend = rows_of(divisor, shift, size)
  top = subtrahend[size - 1]
  inverse = 1.0 / top[lanes - 2].mul_add(1.0 / base, top[lanes - 1])

  // The quotient's digits replace the dividend's, as those are brought down.
  count = (max(dividend.bit_length() - divisor.bit_length(), 0) + 2).ceil_div(row_bits)
  var digits = rows_of(dividend, shift, count + size)
  var remainder = digits.split_off(count)
  var leading = remainder[size - 1][lanes - 1].mul_add(base, remainder[size - 1][lanes - 2])
  for i in reverse 0..count {
    edit row = digits[i]
    for k in reverse 0..lanes {
      multiple = leading.mul_add(inverse, rounder) - rounder
      leading = take_step(edit remainder, subtrahend, multiple, row[k])
      row[k] = multiple
    }

    if i % rows_between_carries == rows_between_carries - 1 { move_carries(edit remainder) }
  }

  rest = nat_of_rows(remainder, shift) else {
    digits[0][0] -= 1.0
    for i, edit row in remainder {
      for k in 0..lanes { row[k] += subtrahend[i][k] }
    }

    nat_of_rows(remainder, shift) else panic("a remainder is within a divisor of 0")
  }

  NatDivision {
    quotient: nat_of_rows(digits, 0) else panic("a quotient isn't negative"),
    remainder: rest,
  }
}

// Brings the next digit down, and subtracts a multiple of the divisor. Returns the value of the two
// leading digits that are left.
inline fn take_step(edit remainder: [Row], divisor: [Row], multiple: F64, next: F64) -> F64 {
  require remainder.size == divisor.size, remainder.size >= 1

  top = remainder.size - 1
  var above = difference(remainder[top], multiple, divisor[top])

  // What's left is below the divisor, so the digit that moves out at the top folds back in.
  folded = above.upper[lanes - 1].mul_add(base, above.lower[lanes - 1] + above.upper[lanes - 2])
  leading = folded.mul_add(base, above.lower[lanes - 2] + above.upper[lanes - 3])
  for k in 0..lanes {
    above.lower[k] = above.upper[k].mul_add(if k == lanes - 1 { base } else { 0.0 }, above.lower[k])
  }

  for i in reverse 0..top {
    below = difference(remainder[i], multiple, divisor[i])
    remainder[i + 1] = above.joined(below.upper)
    above = below
  }

  remainder[0] = above.joined([next; lanes])
  leading
}

inline fn difference(remainder: Row, multiple: F64, divisor: Row) -> Difference {
  tested claim if is_whole(multiple, max_multiple)
      and are_whole(remainder, max_digit)
      and are_whole(divisor, mask) {
    are_whole(result.lower, 1 << (digit_bits - 1)) and every k in 0..lanes {
      (whole(result.upper[k]) - whole(remainder[k])) * (1 << digit_bits) + whole(result.lower[k])
        == -whole(multiple) * whole(divisor[k])
    }
  }

  var lower = [0.0; lanes], upper = [0.0; lanes]
  for k in 0..lanes {
    high = multiple.mul_add(divisor[k], rounder * base) - rounder * base
    lower[k] = (-multiple).mul_add(divisor[k], high)
    upper[k] = high.mul_add(-1.0 / base, remainder[k])
  }

  Difference { lower, upper }
}

inline fn Difference.joined(self, upper_below: Row) -> Row {
  var digits = moved_up(@upper, upper_below)
  for k in 0..lanes { digits[k] += @lower[k] }
  digits
}

// Brings every digit back to about half the base. The top one keeps its own carry.
inline fn move_carries(edit digits: [Row]) {
  var below = [0.0; lanes]
  for edit row in digits {
    var carries = [0.0; lanes]
    for k in 0..lanes { carries[k] = row[k].mul_add(1.0 / base, rounder) - rounder }
    moved = moved_up(carries, below)
    for k in 0..lanes { row[k] = carries[k].mul_add(-base, row[k]) + moved[k] }
    below = carries
  }

  digits[digits.size - 1][lanes - 1] += below[lanes - 1] * base
}

// The digits of n 2^shift, in `size` rows.
simd fn rows_of(n: Nat, shift: Size, size: Size) -> List<Row> {
  var words = List.filled(6 * size + 1, u64(0))
  (limbs, bits) = (n.limbs[..], shift % 64)
  edit shifted = words[shift / 64..][..limbs.size + 1]
  shifted[0] = limbs[0] <<% bits
  for i in 1..limbs.size {
    shifted[i] = (limbs[i] <<% bits) | ((limbs[i - 1] >> 1) >> (63 - bits))
  }

  shifted[limbs.size] = (limbs[limbs.size - 1] >> 1) >> (63 - bits)

  List.filled_by(size, i => {
    w = words[6 * i..][..6]
    low = [w[0], w[0], w[1], w[2], w[3], w[3], w[4], w[5]]
    high = [w[0], w[1], w[2], w[2], w[3], w[4], w[5], w[5]]
    var row = [0.0; lanes]
    for k in 0..lanes {
      row[k] = low_digit(bits_from(low[k], high[k], k * digit_bits % 64), digit_bits)
    }

    row
  })
}

// The value of some digits, over 2^shift. Returns none if it's negative.
fn nat_of_rows(rows: [Row], shift: Size) -> Nat? {
  var words = List.filled(6 * rows.size + 1, u64(0)), carry = 0
  for i, row in rows {
    edit packed = words[6 * i..][..6]
    for half in 0..2 {
      a = carried(row[4 * half], edit carry)
      b = carried(row[4 * half + 1], edit carry)
      c = carried(row[4 * half + 2], edit carry)
      d = carried(row[4 * half + 3], edit carry)
      packed[3 * half] = a | (b <<% 48)
      packed[3 * half + 1] = (b >> 16) | (c <<% 32)
      packed[3 * half + 2] = (c >> 32) | (d <<% 16)
    }
  }

  if carry != 0 { return none }
  n = trimmed(words)
  if shift == 0 { n } else { n.shr(shift) }
}

inline fn carried(digit: F64, edit carry: Int) -> u64 {
  total = carry + whole(digit)
  carry = total >> digit_bits
  u64(total & mask)
}
