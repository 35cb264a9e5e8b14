// Divides by the method that's fastest for the numbers' lengths.
import big { Nat, NatDivision }
import ../trusted { floats_are_exact, is_division }
import ./long_division { long_divide }
import ./product { product }

// With a divisor or a quotient of fewer words, turning them into floats costs more than it saves.
const min_float_words = 18

// From this many, it's faster to split a division into shorter ones and products.
const default_split_words = 250

// The divisor may not be 0. Tests lower `split_words`, to take short numbers down the path for long
// ones.
pub fn divide(dividend: Nat, divisor: Nat, split_words: Int = default_split_words) -> NatDivision {
  claim if floats_are_exact() { is_division(result, dividend.value(), divisor.value()) }
  claim if dividend.value() > 0 { result.quotient.value() + result.remainder.value() > 0 }

  require not divisor.is_zero(), split_words >= 4

  quotient_words = dividend.limbs.size - divisor.limbs.size
  words = min(divisor.limbs.size, quotient_words)
  if words >= min(min_float_words, split_words) {
    // A quotient hardly depends on more of the divisor than its own length and two words. Leaving
    // out the spare words costs a product, so that's only done for over a quarter of the divisor.
    // Otherwise the quotient is found in halves, each of which has more words to spare.
    spare_words = divisor.limbs.size - (quotient_words + 2)
    division = if words < split_words {
      long_divide(dividend, divisor)
    } else if spare_words <= divisor.limbs.size.ceil_div(4) {
      // allow(may-not-terminate): at least every other level halves the quotient's length.
      divide_in_halves(dividend, divisor, quotient_words / 2 * 64, split_words)
    } else {
      divide_by_leading(dividend, divisor, spare_words * 64, split_words)
    }

    // As with a product, refusing a 0 shows that a denominator stays positive.
    if not division.quotient.is_zero() { return division }
  }

  dividend.div_rem(divisor) else panic("the divisor isn't 0")
}

// Finds the quotient's bits above the cut, and then those below it.
fn divide_in_halves(dividend: Nat, divisor: Nat, cut: Size, split_words: Int) -> NatDivision {
  claim if floats_are_exact() { is_division(result, dividend.value(), divisor.value()) }

  require not divisor.is_zero(), split_words >= 4

  high = divide(dividend.shr(cut), divisor, split_words)
  low = divide(high.remainder.shl(cut).add(dividend.low_bits(cut)), divisor, split_words)
  NatDivision { quotient: high.quotient.shl(cut).add(low.quotient), remainder: low.remainder }
}

// If what's left of the divisor above the cut is longer than the quotient, leaving out the bits
// below makes the quotient at most 1 too large (Burnikel and Ziegler, 1998).
fn divide_by_leading(dividend: Nat, divisor: Nat, cut: Size, split_words: Int) -> NatDivision {
  claim if floats_are_exact() { is_division(result, dividend.value(), divisor.value()) }

  require cut < divisor.bit_length(), split_words >= 4

  NatDivision { quotient, remainder } = divide(dividend.shr(cut), divisor.shr(cut), split_words)
  left = remainder.shl(cut).add(dividend.low_bits(cut))
  owed = product(quotient, divisor.low_bits(cut))
  if left.checked_sub(owed) is some(rest) { return NatDivision { quotient, remainder: rest } }

  NatDivision {
    quotient: quotient.checked_sub(Nat.from_u64(1)) else panic("a quotient of 0 owes nothing"),
    remainder: left.add(divisor).checked_sub(owed) else panic("it's at most 1 too large"),
  }
}
