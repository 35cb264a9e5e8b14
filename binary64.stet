// Takes a 64-bit float apart, as IEEE 754 lays it out.
import big { Nat }

const fraction_bits = 52

// The smallest positive float is 2 to this power.
const min_exponent = -1074

// Returns the numerator and denominator of a finite float's magnitude, with nothing canceled.
pub fn parts_of(x: F64) -> (Nat, Nat) {
  stored_exponent = Int(x.bits() >> fraction_bits) % 2048
  fraction = x.bits() % (1 << fraction_bits)

  // Zero and the subnormals have no hidden 1, and have the scale of the smallest normal floats.
  significand = if stored_exponent == 0 { fraction } else { fraction + (1 << fraction_bits) }
  exponent = min_exponent + max(stored_exponent - 1, 0)
  (Nat.from_u64(significand).shl(max(exponent, 0)), Nat.from_u64(1).shl(max(-exponent, 0)))
}
