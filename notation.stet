// Writes a number that's already rounded, as fixed or scientific text.
import big { Integer }

// Writes units times 10^-places.
pub fn fixed(units: Integer, places: Int) -> Text {
  digits = units.magnitude.decimal()
  unsigned = if places > 0 {
    with_point(zeros(places + 1 - digits.size) + digits, places)
  } else if units.is_zero() {
    digits
  } else {
    digits + zeros(-places)
  }

  with_minus(units.negative, unsigned)
}

// Writes units that have `count` digits, of which the first stands for 10^exponent. They may also
// be 0, or have been rounded up to 10^count, whose last 0 then goes into the exponent.
pub fn scientific(units: Integer, count: Size, exponent: Int) -> Text {
  require count > 0

  digits = if units.is_zero() { zeros(count) } else { units.magnitude.decimal() }
  carry = digits.size - count
  with_minus(units.negative, with_point(digits[..count], count - 1) + "e{exponent + carry}")
}

// Puts a point before the last few digits, unless that's none of them.
fn with_point(digits: Str, places: Size) -> Text {
  require places < digits.size

  point = digits.size - places
  if places == 0 { digits } else { digits[..point] + "." + digits[point..] }
}

fn with_minus(is_negative: Bool, unsigned: Str) -> Text {
  if is_negative { "-" + unsigned } else { unsigned }
}

fn zeros(count: Int) -> Text { "0".repeat(count) }
