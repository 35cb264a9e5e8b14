// Writes a number that's already rounded, as fixed or scientific text.
part proofs/write_text

import big { Integer, Nat, power }
import ./fractions { are_digits, decimal_parts, spells, written_exponent, written_parts }
import ./ratio { with_sign }

// Writes units times 10^-places.
pub fn fixed(units: Integer, places: Int) -> Text {
  claim written_parts(result) == (units.value() * power(10, -places), power(10, places))
  claim written_exponent(result) == 0

  digits = padded(units.magnitude, places)
  proof mantissa_is_read(units.negative, digits, max(places, 0))
  mantissa(units.negative, digits, max(places, 0))
}

// Adds the zeros that reach from the digits to the point, and one before it if there's no other.
fn padded(units: Nat, places: Int) -> Text {
  claim are_digits(result) and result.size > max(places, 0)
  claim value_of_digits(result, 10) == units.value() * power(10, -places)

  digits = units.decimal()
  if units.is_zero() and places <= 0 { return digits }

  count = if places > 0 { places + 1 - digits.size } else { -places }
  proof zeros_around(units.value(), count)
  if places > 0 { zeros(count) + digits } else { digits + zeros(count) }
}

// Writes units that have `count` digits, of which the first stands for 10^exponent. They may also
// be 0, or have been rounded up to 10^count, whose last 0 then goes into the exponent.
pub fn scientific(units: Integer, count: Size, exponent: Int) -> Text {
  proved require units.value() == 0
    or power(10, count - 1) <= units.value().abs() <= power(10, count)
  claim spells(result, units.value(), count - 1 - exponent)
  claim written_exponent(result) == exponent + Int(units.value().abs() == power(10, count))

  require count > 0

  digits = if units.is_zero() { zeros(count) } else { units.magnitude.decimal() }
  carry = digits.size - count
  proof carry_is_dropped(units.value().abs(), digits, count)
  proof exponent_is_read(units.negative, digits[..count], count - 1, exponent + carry)
  proof exponent_takes_carry(
    units.value(),
    with_sign(units.negative, value_of_digits(digits[..count], 10)),
    count,
    exponent,
    carry,
  )
  mantissa(units.negative, digits[..count], count - 1) + "e{exponent + carry}"
}

// Puts a point before the last few digits, unless that's none of them.
fn mantissa(is_negative: Bool, digits: Str, places: Size) -> Text {
  claim result == laid_out(is_negative, digits, places)

  require places < digits.size

  (sign, point) = (if is_negative { "-" } else { "" }, digits.size - places)
  if places == 0 { sign + digits } else { "{sign}{digits[..point]}.{digits[point..]}" }
}

fn zeros(count: Int) -> Text {
  claim result == repeated_byte('0', count)

  "0".repeat(count)
}
