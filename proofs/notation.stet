part of notation

spec fn laid_out(is_negative: Bool, digits: [u8], places: Int) -> [u8] {
  if is_negative { "-" + with_point(digits, places) } else { with_point(digits, places) }
}

spec fn with_point(digits: [u8], places: Int) -> [u8] {
  point = digits.size - places
  if 0 <= point < digits.size { digits[..point] + "." + digits[point..] } else { digits }
}

proof fn zeros_around(n: Int, count: Int) {
  require n >= 0

  spec filler = repeated_byte('0', count)
  claim value_of_digits(filler + decimal(n), 10) == n
  claim value_of_digits(decimal(n) + filler, 10) == n * power(10, count)

  decimal_back(n)
  reading.zeros_add_nothing(filler)
  reading.digits_join(filler, decimal(n))
  reading.digits_join(decimal(n), filler)
}

proof fn point_is_read(digits: [u8], places: Int) {
  require are_digits(digits), 0 <= places < digits.size

  spec text = with_point(digits, places)
  claim reading.decimal_parts(text) == (value_of_digits(digits, 10), power(10, places))
  claim text.size > 0 and every c in text { '0' <= c <= '9' or c == '.' }

  spec point = digits.size - places
  prove digits[..point] + digits[point..] == digits
  prove text.find('.') == if places == 0 { none } else { some(point) }
}

proof fn mantissa_is_read(is_negative: Bool, digits: [u8], places: Int) {
  require are_digits(digits), 0 <= places < digits.size

  spec text = laid_out(is_negative, digits, places)
  claim written_parts(text)
    == (with_sign(is_negative, value_of_digits(digits, 10)), power(10, places))
  claim written_exponent(text) == 0

  point_is_read(digits, places)
}
