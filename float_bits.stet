// Takes a float of either size apart, as IEEE 754 lays it out. binary32.stet and binary64.stet give
// each size's numbers.
import big { Nat, power }

// Returns the numerator and denominator of a finite float's magnitude, with nothing canceled.
// `bits` leaves out the sign, and the smallest positive float is 2^min_exponent.
pub inline fn parts_of(bits: u64, fraction_bits: Int, min_exponent: Int) -> (Nat, Nat) {
  proved require bits < 1 << 63, 0 < fraction_bits < 63, min_exponent < 0
  claim result.1.value() > 0
  claim result.0.value() * power(2, -min_exponent)
    == size_at(bits, fraction_bits) * result.1.value()

  stored_exponent = Int(bits >> fraction_bits)
  hidden_one = u64(1) << fraction_bits
  fraction = bits % hidden_one

  // Zero and the subnormals have no hidden 1, and have the scale of the smallest normal floats.
  significand = if stored_exponent == 0 { fraction } else { fraction + hidden_one }
  exponent = min_exponent + max(stored_exponent - 1, 0)
  proof big.exponents_add(2, max(exponent, 0), -min_exponent)
  proof big.exponents_add(2, exponent - min_exponent, max(-exponent, 0))
  (Nat.from_u64(significand).shl(max(exponent, 0)), Nat.from_u64(1).shl(max(-exponent, 0)))
}

// The value of a float that isn't negative, as a multiple of the smallest positive one. Infinity's
// bits stand for the power of two after the largest float. This is never compiled.
pub spec fn size_at(bits: Int, fraction_bits: Int) -> Int {
  (exponent, fraction) = (bits / (1 << fraction_bits), bits % (1 << fraction_bits))
  if exponent == 0 { fraction } else { ((1 << fraction_bits) + fraction) * power(2, exponent - 1) }
}
