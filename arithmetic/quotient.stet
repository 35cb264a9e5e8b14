// Divides by the method that's fastest for the numbers' lengths.
import big { Nat, NatDivision }
import ./long_division { long_divide }

// With a divisor or a quotient of fewer words, turning them into floats costs more than it saves.
const min_float_words = 18

// The divisor may not be 0.
pub fn divide(dividend: Nat, divisor: Nat) -> NatDivision {
  tested claim result.quotient.value() * divisor.value() + result.remainder.value()
    == dividend.value()
  tested claim result.remainder.value() < divisor.value()

  require not divisor.is_zero()

  if min(divisor.limbs.size, dividend.limbs.size - divisor.limbs.size) < min_float_words {
    dividend.div_rem(divisor) else panic("the divisor isn't 0")
  } else {
    long_divide(dividend, divisor)
  }
}
