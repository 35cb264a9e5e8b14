part of write_text

spec fn laid_out(is_negative: Bool, digits: [u8], places: Int) -> [u8] {
  if is_negative { "-" + with_point(digits, places) } else { with_point(digits, places) }
}

spec fn with_point(digits: [u8], places: Int) -> [u8] {
  point = digits.size - places
  if 0 <= point < digits.size { digits[..point] + "." + digits[point..] } else { digits }
}

proof fn zeros_around(n: Int, count: Int) {
  require n >= 0

  spec filler = repeated_byte('0', count)
  claim value_of_digits(filler + decimal(n), 10) == n
  claim value_of_digits(decimal(n) + filler, 10) == n * power(10, count)

  // The zeros are worth nothing themselves.
  fractions.zeros_add_nothing(filler)
  fractions.digits_join(filler, decimal(n))

  // They only move the digits that come before them.
  fractions.digits_join(decimal(n), filler)
}

proof fn point_is_read(digits: [u8], places: Int) {
  require are_digits(digits), 0 <= places < digits.size

  spec text = with_point(digits, places)
  claim decimal_parts(text) == (value_of_digits(digits, 10), power(10, places))
  claim text.size > 0 and every c in text { '0' <= c <= '9' or c == '.' }
}

proof fn mantissa_is_read(is_negative: Bool, digits: [u8], places: Int) {
  require are_digits(digits), 0 <= places < digits.size

  spec text = laid_out(is_negative, digits, places)
  claim written_parts(text)
    == (with_sign(is_negative, value_of_digits(digits, 10)), power(10, places))
  claim written_exponent(text) == 0

  point_is_read(digits, places)
}

proof fn exponent_is_read(is_negative: Bool, digits: [u8], places: Int, exponent: Int) {
  require are_digits(digits), 0 <= places < digits.size

  spec text = laid_out(is_negative, digits, places) + "e" + signed_decimal(exponent)
  claim written_parts(text)
    == (
      with_sign(is_negative, value_of_digits(digits, 10)) * power(10, exponent),
      power(10, places) * power(10, -exponent),
    )
  claim written_exponent(text) == exponent

  point_is_read(digits, places)
  int_reads_back(exponent, 0)
  spec unsigned = with_point(digits, places) + "e" + signed_decimal(exponent)
  prove unsigned.find('/') is none
  prove unsigned.find_where(c => c == 'e' or c == 'E') == with_point(digits, places).size
  prove text.find_where(c => c == 'e' or c == 'E') == laid_out(is_negative, digits, places).size
  prove text[Int(is_negative)..] == unsigned
}

proof fn digits_are_counted(n: Int, count: Int) {
  require n > 0, count >= 0
  decreases count
  claim (decimal(n).size <= count) == (n < power(10, count))

  if n >= 10 and count > 0 { digits_are_counted(n / 10, count - 1) }
}

// Only 10^count has one digit too many, and that digit is 0.
proof fn carry_is_dropped(n: Int, digits: [u8], count: Int) {
  require count > 0, n == 0 or power(10, count - 1) <= n <= power(10, count)
  require digits == if n == 0 { repeated_byte('0', count) } else { decimal(n) }
  claim digits.size == count + Int(n == power(10, count)) and are_digits(digits[..count])
  claim value_of_digits(digits[..count], 10) * power(10, digits.size - count) == n

  if n > 0 {
    decimal_back(n)
    digits_are_counted(n, count - 1)
    digits_are_counted(n, count)
    digits_are_counted(n, count + 1)
  }
}

proof fn exponent_takes_carry(units: Int, kept: Int, count: Int, exponent: Int, carry: Int) {
  require count > 0, carry >= 0, kept * power(10, carry) == units

  spec (places, written) = (count - 1 - exponent, exponent + carry)
  claim kept * power(10, written) * power(10, places)
    == units * power(10, -places) * (power(10, count - 1) * power(10, -written))

  big.exponents_add(10, max(written, 0), max(places, 0))
  big.exponents_add(10, carry, max(-places, 0))
  big.exponents_add(10, count - 1, max(-written, 0))
  big.exponents_add(10, carry + max(-places, 0), count - 1 + max(-written, 0))
}
