// The value of a 32-bit float, and the one that's nearest to a ratio.
part proofs/binary32

import big { Nat, power }
import ./float_bits
import ./ratio { with_sign }

const fraction_bits = 23
const sign_bit = 1 << 31
const infinity_bits = 255 << fraction_bits

// The smallest positive float is 2 to the first of these, and all are below 2 to the second.
const min_exponent = -149
const max_exponent = 128

// Returns the numerator and denominator of a finite float's magnitude, with nothing canceled.
pub fn parts_of(x: F32) -> (Nat, Nat) {
  claim result.1.value() > 0
  claim result.0.value() * power(2, 149) == size_at(x.bits() % (1 << 31)) * result.1.value()

  float_bits.parts_of(x.bits() % sign_bit, fraction_bits, min_exponent)
}

// Returns the float that's nearest to n/d or its negative, or none if that's infinite. Narrowing
// the nearest 64-bit float would round twice, which can go the wrong way very near a tie.
pub fn nearest(is_negative: Bool, n: Nat, d: Nat) -> F32? {
  claim (result is none) == (n.value() >= ((1 << 128) - (1 << 103)) * d.value())
  claim if result is some(x) {
    is_nearest(x, with_sign(is_negative, n.value()), d.value())
      and (x.bits() >= 1 << 31) == is_negative
  }

  require not d.is_zero()

  // Refusing these by their lengths keeps the quotients short.
  if n.bit_length() - d.bit_length() > max_exponent {
    proof longer_is_too_large(n.value(), d.value(), n.bit_length(), d.bit_length())
    return none
  }

  bits = nearest_bits(n.shl(-min_exponent), d)
  proof overflows_at_the_tie(bits, n.value(), d.value())
  if bits >= infinity_bits { return none }

  found = F32.from_bits(u32(if is_negative { sign_bit + bits } else { bits }))
  proof sign_is_restored(found, is_negative, bits, n.value(), d.value())
  found
}

// Rounds n/d times the smallest positive float, as if the stored exponent had no limit.
fn nearest_bits(n: Nat, d: Nat) -> Int {
  claim rounds_to(result, n.value(), d.value())

  require not d.is_zero()

  // The floats here are 2^scale apart. The subnormals have the scale of the smallest normal floats.
  whole = n.div_rem(d) else panic("the divisor isn't 0")
  scale = max(whole.quotient.bit_length() - (fraction_bits + 1), 0)
  rounded = n.to_integer().div_rounded(d.shl(scale).to_integer(), :half_even)
  significand = rounded?.to_int() else panic("the divisor isn't 0, and the quotient is short")
  proof scale_fits(n.value(), d.value(), whole.quotient.value(), whole.quotient.bit_length())
  proof significand_rounds(significand, scale, n.value(), d.value())

  // The hidden 1 adds to the stored exponent, and so does a carry from rounding up.
  scale * (1 << fraction_bits) + significand
}

// The claims are written in terms of these definitions, which are never compiled. They spell out
// their own numbers, so that a slip in a constant above can't change them too.

// Whether x is finite, and every other finite float is further from n/d, or as far if x is even.
pub spec fn is_nearest(x: F32, n: Int, d: Int) -> Bool {
  x.is_finite() and every other: F32 {
    if other.is_finite() and other != x { beats(x, other, n, d) }
  }
}

pub spec fn beats(x: F32, other: F32, n: Int, d: Int) -> Bool {
  distance(x, n, d) < distance(other, n, d)
    or (distance(x, n, d) == distance(other, n, d) and x.bits() % 2 == 0)
}

// How far x is from n/d, times 2^149 d.
spec fn distance(x: F32, n: Int, d: Int) -> Int { (signed_size(x) * d - n * power(2, 149)).abs() }

// A finite float's value, as a multiple of the smallest positive one.
pub spec fn signed_size(x: F32) -> Int { with_sign(x < 0.0, size_at(x.bits() % (1 << 31))) }

spec fn size_at(bits: Int) -> Int { float_bits.size_at(bits, 23) }
