// Writes a number that's already rounded, as fixed or scientific text.
import big { Integer }

// Writes units times 10^-places.
pub fn fixed(units: Integer, places: Int) -> Text {
  digits = units.magnitude.decimal()
  unsigned = if places > 0 {
    with_point(zeros(places + 1 - digits.size) + digits, places)
  } else if units.is_zero() {
    digits
  } else {
    digits + zeros(-places)
  }

  with_minus(units.negative, unsigned)
}

// Puts a point before the last few digits, unless that's none of them.
fn with_point(digits: Str, places: Size) -> Text {
  require places < digits.size

  point = digits.size - places
  if places == 0 { digits } else { digits[..point] + "." + digits[point..] }
}

fn with_minus(is_negative: Bool, unsigned: Str) -> Text {
  if is_negative { "-" + unsigned } else { unsigned }
}

fn zeros(count: Int) -> Text { "0".repeat(count) }
