// Finds the 32-bit float that's nearest to a ratio. Narrowing the nearest 64-bit float would round
// twice, which can go the wrong way for a value that's very near a tie.
import big { Nat }

const fraction_bits = 23
const sign_bit = 1 << 31
const infinity_bits = 255 << fraction_bits

// The smallest positive float is 2 to the first of these, and all are below 2 to the second.
const min_exponent = -149
const max_exponent = 128

// Returns the float that's nearest to n/d or its negative, or none if that's infinite.
pub fn nearest(is_negative: Bool, n: Nat, d: Nat) -> F32? {
  require not d.is_zero()

  // Refusing these by their lengths keeps the quotients short.
  if n.bit_length() - d.bit_length() > max_exponent { return none }

  bits = nearest_bits(n.shl(-min_exponent), d)
  if bits >= infinity_bits { return none }
  F32.from_bits(u32(if is_negative { sign_bit + bits } else { bits }))
}

// Rounds n/d times the smallest positive float, as if the stored exponent had no limit.
fn nearest_bits(n: Nat, d: Nat) -> Int {
  require not d.is_zero()

  // The floats here are 2^scale apart. The subnormals have the scale of the smallest normal floats.
  whole = n.div_rem(d) else panic("the divisor isn't 0")
  scale = max(whole.quotient.bit_length() - (fraction_bits + 1), 0)
  rounded = n.to_integer().div_rounded(d.shl(scale).to_integer(), :half_even)
  significand = rounded?.to_int() else panic("the divisor isn't 0, and the quotient is short")

  // The hidden 1 adds to the stored exponent, and so does a carry from rounding up.
  scale * (1 << fraction_bits) + significand
}
