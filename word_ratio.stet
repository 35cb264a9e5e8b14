// Arithmetic on fractions whose parts are single words. It follows fractions.stet, but stays in
// registers until the answer is known.
import big { Integer, Nat }
import u128 { U128, mul_wide }
import ./euclid/short { word_gcd }

// In lowest terms.
pub data WordRatio { is_negative: Bool, top: u64, bottom: u64 }

// A sum or a product of those.
pub data WideRatio { is_negative: Bool, top: U128, bottom: U128 }

// Returns none if either part is longer than a word.
pub inline fn word_ratio(is_negative: Bool, top: Nat, bottom: Nat) -> WordRatio? {
  if top.limbs.size > 1 or bottom.limbs.size != 1 { return none }
  WordRatio { is_negative, top: top.limbs.get(0) else 0, bottom: bottom.limbs[0] }
}

// Returns none in the rare case that the total overflows two words.
pub inline fn WordRatio.plus(self, other: WordRatio) -> WideRatio? {
  require @bottom > 0, other.bottom > 0

  common = word_gcd(@bottom, other.bottom)
  (rest, other_rest) = (@bottom / common, other.bottom / common)
  (left, right) = (mul_wide(@top, other_rest), mul_wide(other.top, rest))
  (is_negative, total) = if @is_negative == other.is_negative {
    (@is_negative, try left.checked_add(right))
  } else if left.less(right) {
    (other.is_negative, right.wrapping_sub(left))
  } else {
    (@is_negative, left.wrapping_sub(right))
  }

  if common == 1 {
    return WideRatio { is_negative, top: total, bottom: mul_wide(rest, other_rest) }
  }

  still_common = word_gcd(common, divided(total, common).1)
  WideRatio {
    is_negative,
    top: divided(total, still_common).0,
    bottom: mul_wide(rest, other.bottom / still_common),
  }
}

pub inline fn WordRatio.times(self, other: WordRatio) -> WideRatio {
  require @bottom > 0, other.bottom > 0

  (down, up) = (word_gcd(@top, other.bottom), word_gcd(other.top, @bottom))
  WideRatio {
    is_negative: @is_negative != other.is_negative,
    top: mul_wide(@top / down, other.top / up),
    bottom: mul_wide(@bottom / up, other.bottom / down),
  }
}

pub inline fn WideRatio.numerator(self) -> Integer {
  Integer.from_sign_and_magnitude(@is_negative, nat_of(@top))
}

pub inline fn WideRatio.denominator(self) -> Nat { nat_of(@bottom) }

pub inline fn nat_of(n: U128) -> Nat {
  if n.high != 0 { return Nat { limbs: [n.low, n.high] } }
  if n.low != 0 { Nat { limbs: [n.low] } } else { Nat.zero() }
}

// Returns the quotient and the remainder.
inline fn divided(n: U128, divisor: u64) -> (U128, u64) {
  require divisor > 0

  if n.high == 0 { return (U128 { low: n.low / divisor }, n.low % divisor) }
  (low, remainder) = (n.high % divisor).div_wide(n.low, divisor)
  (U128 { high: n.high / divisor, low }, remainder)
}
