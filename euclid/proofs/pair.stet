part of pair

spec fn fit_when_scaled(d3: Int, d2: Int, d1: Int, d0: Int) -> Bool {
  (d3 * (1 << 51) + d2).abs() <= 5 << 102 and max(max(d0.abs(), d1.abs()), d2.abs()) <= 1 << 104
}

proof fn four_digits(digits: [F64], scale: Int) {
  require fit_window(digits, scale)

  spec (d0, d1) = (digits[0].to_int() else 0, digits[1].to_int() else 0)
  spec (d2, d3) = (digits[2].to_int() else 0, digits[3].to_int() else 0)
  claim digits_value(digits) == d0 + d1 * (1 << 51) + d2 * (1 << 102) + d3 * (1 << 153)
  claim fit_when_scaled(d3 * scale, d2 * scale, d1 * scale, d0 * scale)

  cofactors.product_is_within(d2, scale, 1 << 52, 1 << 52)
}

// The digits below a place are worth less than 3 in that place.
proof fn digits_split(digits: [F64], at: Int) {
  require 0 <= at <= digits.size, are_whole(digits, max_whole_digit)
  decreases at

  spec place = power(1 << digit_bits, at)
  claim digits_value(digits) == digits_value(digits[..at]) + place * digits_value(digits[at..])
  claim digits_value(digits[..at]).abs() <= 3 * (place - 1)

  if at > 0 { digits_split(digits[1..], at - 1) }
}

proof fn tail_is_small(found: Int, leading: Int, tail: Int, scale: Int, place: Int) {
  require 0 <= leading * scale - found * (1 << 80) < 2 << 80, place > 0
  require tail.abs() <= 3 * place, 1 <= scale <= 2 << digit_bits
  claim is_window_of(found, (tail + place * leading) * scale, (1 << 80) * place)
}
