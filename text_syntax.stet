// What counts as a number's text, and the value that it spells. The claims about reading and
// writing text are in these terms. None of this is compiled, and it shares no code with either.
part of fractions

// Whether a text is a number, and its value is units times 10^-places.
pub spec fn spells(text: [u8], units: Int, places: Int) -> Bool {
  (n, d) = written_parts(text) else return false
  d > 0 and n * power(10, places) == units * power(10, -places) * d
}

// The numerator and denominator that a text spells, as they're written, or none if it's not a
// number.
pub spec fn written_parts(text: [u8]) -> (Int, Int)? {
  sign = if text.starts_with("-") { -1 } else { 1 }
  unsigned = if text.starts_with("-") or text.starts_with("+") { text[1..] } else { text }
  if unsigned.cut('/') is (above, some(below)) {
    if not (is_number(above) and is_number(below)) { return none }
    return (sign * value_of_digits(above, 10), value_of_digits(below, 10))
  }

  (mantissa, exponent_text) = cut_at_exponent(unsigned)
  (n, d) = try decimal_parts(mantissa)
  exponent = try parsed_int(exponent_text)
  (sign * n * power(10, exponent), d * power(10, -exponent))
}

// The exponent that's written at the end of a number, which is 0 if there's none.
pub spec fn written_exponent(text: [u8]) -> Int { parsed_int(cut_at_exponent(text).1) else 0 }

spec fn cut_at_exponent(text: [u8]) -> ([u8], [u8]) {
  at = text.find_where(c => c == 'e' or c == 'E') else return (text, "0")
  (text[..at], text[at + 1..])
}

// The numerator and denominator that a whole number or a decimal spells, with no sign or exponent.
internal spec fn decimal_parts(unsigned: [u8]) -> (Int, Int)? {
  (whole, after_point) = unsigned.cut('.')
  places = after_point else []
  if not is_number(whole + places) { return none }
  (value_of_digits(whole + places, 10), power(10, places.size))
}

internal spec fn is_number(text: [u8]) -> Bool { text.size > 0 and are_digits(text) }

internal spec fn are_digits(text: [u8]) -> Bool {
  every c in text { '0' <= c <= '9' }
}
