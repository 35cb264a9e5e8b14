// The value of a 64-bit float. The `big` library finds the one that's nearest to a ratio.
import big { Nat, power }
import ./float_bits
import ./ratio { with_sign }

const fraction_bits = 52
const sign_bit: u64 = 1 << 63

// The smallest positive float is 2 to this power.
const min_exponent = -1074

// Returns the numerator and denominator of a finite float's magnitude, with nothing canceled.
pub fn parts_of(x: F64) -> (Nat, Nat) {
  claim result.1.value() > 0
  claim result.0.value() * power(2, 1074) == size_at(x.bits() % (1 << 63)) * result.1.value()

  float_bits.parts_of(x.bits() % sign_bit, fraction_bits, min_exponent)
}

// The claims are written in terms of these definitions, which are never compiled. They spell out
// their own numbers, so that a slip in a constant above can't change them too.

// A finite float's value, as a multiple of the smallest positive one.
pub spec fn signed_size(x: F64) -> Int { with_sign(x < 0.0, size_at(x.bits() % (1 << 63))) }

spec fn size_at(bits: Int) -> Int { float_bits.size_at(bits, 52) }
