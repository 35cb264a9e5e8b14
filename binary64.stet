// Takes a 64-bit float apart, as IEEE 754 lays it out.
import big { Nat, power }

const fraction_bits = 52

// The smallest positive float is 2 to this power.
const min_exponent = -1074

// Returns the numerator and denominator of a finite float's magnitude, with nothing canceled.
pub fn parts_of(x: F64) -> (Nat, Nat) {
  claim result.1.value() > 0
  claim result.0.value() * power(2, 1074) == smallest_floats_in(x) * result.1.value()

  stored_exponent = Int(x.bits() >> fraction_bits) % 2048
  fraction = x.bits() % (1 << fraction_bits)

  // Zero and the subnormals have no hidden 1, and have the scale of the smallest normal floats.
  significand = if stored_exponent == 0 { fraction } else { fraction + (1 << fraction_bits) }
  exponent = min_exponent + max(stored_exponent - 1, 0)
  proof big.exponents_add(2, max(exponent, 0), 1074)
  proof big.exponents_add(2, exponent + 1074, max(-exponent, 0))
  (Nat.from_u64(significand).shl(max(exponent, 0)), Nat.from_u64(1).shl(max(-exponent, 0)))
}

// A finite float's magnitude, as a multiple of the smallest positive one. This is never compiled.
pub spec fn smallest_floats_in(x: F64) -> Int {
  (exponent, fraction) = (x.bits() % (1 << 63) / (1 << 52), x.bits() % (1 << 52))
  if exponent == 0 { fraction } else { ((1 << 52) + fraction) * power(2, exponent - 1) }
}
