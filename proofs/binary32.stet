part of binary32

// Whether n/d times the smallest float is between the midpoints on each side of these bits. Only
// even bits get the midpoints themselves.
spec fn rounds_to(bits: Int, n: Int, d: Int) -> Bool {
  bits >= 0
    and 2 * n + bits % 2 <= (size_at(bits) + size_at(bits + 1)) * d
    and (bits == 0 or 2 * n - bits % 2 >= (size_at(bits - 1) + size_at(bits)) * d)
}

proof fn size_of_parts(significand: Int, scale: Int) {
  require scale >= 0, 0 <= significand <= 1 << 24, scale == 0 or significand >= 1 << 23
  claim size_at(scale * (1 << 23) + significand) == significand * power(2, scale)
}

proof fn next_is_larger(bits: Int) {
  require bits >= 0
  claim 0 <= size_at(bits) < size_at(bits + 1)
}

proof fn sizes_are_in_order(low: Int, high: Int) {
  require 0 <= low <= high
  claim 0 <= size_at(low) and size_at(low) + (high - low) <= size_at(high)
  decreases high - low

  if low < high { sizes_are_in_order(low + 1, high) }
}

proof fn longer_is_too_large(n: Int, d: Int, n_bits: Int, d_bits: Int) {
  require d_bits >= 0, n_bits - d_bits > 128, n >= power(2, n_bits - 1), d < power(2, d_bits)
  claim n > (1 << 128) * d

  big.power_of_two_is_monotonic(d_bits + 128, n_bits - 1)
  big.exponents_add(2, d_bits, 128)
}

proof fn scale_fits(n: Int, d: Int, whole: Int, length: Int) {
  require d > 0, whole * d <= n < (whole + 1) * d, length >= 0
  require whole < power(2, length), length == 0 or whole >= power(2, length - 1)

  spec scale = max(length - 24, 0)
  claim n < (1 << 24) * (d * power(2, scale))
  claim scale == 0 or n >= (1 << 23) * (d * power(2, scale))

  big.exponents_add(2, scale, 24)
}

proof fn significand_rounds(significand: Int, scale: Int, n: Int, d: Int) {
  spec step = d * power(2, scale)

  require d > 0, scale >= 0, 0 <= n < (1 << 24) * step, scale == 0 or n >= (1 << 23) * step
  require big.is_rounded_quotient(significand, n, step, :half_even)

  spec bits = scale * (1 << 23) + significand
  claim rounds_to(bits, n, d)

  prove 0 <= significand <= 1 << 24 and (scale == 0 or significand >= 1 << 23)
  size_of_parts(significand, scale)
  prove size_at(bits) * d == significand * step
  if significand * step > n { size_of_parts(significand - 1, scale) }
}

// Bits that beat their neighbors beat all the others.
proof fn beats_other_bits(bits: Int, other: Int, n: Int, d: Int) {
  require d > 0, rounds_to(bits, n, d), other >= 0, other != bits
  claim (size_at(bits) * d - n).abs() + bits % 2 <= (size_at(other) * d - n).abs()

  if other > bits {
    sizes_are_in_order(bits + 1, other)
  } else {
    next_is_larger(bits - 1)
    sizes_are_in_order(other, bits - 1)
  }
}

proof fn overflows_at_the_tie(bits: Int, n: Int, d: Int) {
  require d > 0, rounds_to(bits, n * power(2, 149), d)
  claim (bits >= infinity_bits) == (n >= ((1 << 128) - (1 << 103)) * d)

  spec tie = size_at(infinity_bits - 1) + size_at(infinity_bits)
  prove tie == 2 * ((1 << 128) - (1 << 103)) * power(2, 149)
  if bits >= infinity_bits {
    sizes_are_in_order(infinity_bits - 1, bits - 1)
    sizes_are_in_order(infinity_bits, bits)
    mul_monotonic(tie, size_at(bits - 1) + size_at(bits), d)
  } else {
    sizes_are_in_order(bits, infinity_bits - 1)
    sizes_are_in_order(bits + 1, infinity_bits)
    mul_monotonic(size_at(bits) + size_at(bits + 1) + (infinity_bits - 1 - bits), tie, d)
  }
}

proof fn sign_is_restored(x: F32, is_negative: Bool, bits: Int, n: Int, d: Int) {
  require n >= 0, d > 0, rounds_to(bits, n * power(2, 149), d), bits < infinity_bits
  require x.bits() == if is_negative { sign_bit + bits } else { bits }
  claim is_nearest(x, with_sign(is_negative, n), d)

  prove every other: F32 {
    if other.is_finite() and other != x { beats(x, other, with_sign(is_negative, n), d) }
  } by {
    spec other_bits = other.bits() % (1 << 31)
    if other_bits != bits { beats_other_bits(bits, other_bits, n * power(2, 149), d) }

    // A float with the other sign is no nearer than zero is.
    if bits > 0 { beats_other_bits(bits, 0, n * power(2, 149), d) }
    sizes_are_in_order(0, other_bits)
    mul_monotonic(0, size_at(other_bits), d)
  }
}

// If a float is exactly n/d, then that's in range, and no other float is the nearest.
pub proof fn exact_values_are_kept(n: Int, d: Int) {
  require d > 0
  claim every x: F32 {
    if x.is_finite() and n * power(2, 149) == signed_size(x) * d {
      n.abs() < ((1 << 128) - (1 << 103)) * d and every found: F32 {
        if is_nearest(found, n, d) { found == x }
      }
    }
  } by {
    spec bits = x.bits() % (1 << 31)
    sizes_are_in_order(bits, infinity_bits - 1)
    mul_monotonic(size_at(bits), size_at(infinity_bits - 1), d)
    prove every found: F32 {
      if is_nearest(found, n, d) { found == x }
    } by {
      spec found_bits = found.bits() % (1 << 31)
      prove found == x or beats(found, x, n, d)
      prove found == x or signed_size(found) == signed_size(x)
      sizes_are_in_order(min(bits, found_bits), max(bits, found_bits))
    }
  }
}
