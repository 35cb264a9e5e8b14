// Arithmetic on fractions whose parts are single words. It follows sums_and_products.stet, but
// stays in registers until the answer is known.
import big { Integer, Nat }
import u128 { U128, mul_wide }
import ./arithmetic/words
import ./euclid/divisors
import ./euclid/short { word_gcd }
import ./ratio { Ratio, with_sign }

// In lowest terms.
pub data WordRatio { is_negative: Bool, top: u64, bottom: u64 }

// A sum or a product of those.
pub data WideRatio { is_negative: Bool, top: U128, bottom: U128 }

// Returns none if either part is longer than a word.
pub inline fn word_ratio(is_negative: Bool, top: Nat, bottom: Nat) -> WordRatio? {
  claim if result is some(short) {
    short.is_negative == is_negative and short.top == top.value() and short.bottom == bottom.value()
  }

  if top.limbs.size > 1 or bottom.limbs.size != 1 { return none }
  WordRatio { is_negative, top: top.limbs.get(0) else 0, bottom: bottom.limbs[0] }
}

// Returns none in the rare case that the total overflows two words.
pub inline fn WordRatio.plus(self, other: WordRatio) -> WideRatio? {
  claim if result is some(wide) {
    wide.exact().is_sum_of(@exact(), other.exact()) and wide.bottom.value() > 0
  }

  require @bottom > 0, other.bottom > 0

  common = word_gcd(@bottom, other.bottom)
  (rest, other_rest) = (@bottom / common, other.bottom / common)
  proof divisors.quotients_are_rests(@bottom, other.bottom)
  proof divisors.quotients_are_rests(other.bottom, @bottom)
  proof divisors.gcd_step(@bottom, other.bottom, 0)
  (left, right) = (mul_wide(@top, other_rest), mul_wide(other.top, rest))
  (is_negative, total) = try signed_sum(@is_negative, left, other.is_negative, right)
  prove with_sign(is_negative, total.value())
    == @exact().top * other_rest + other.exact().top * rest

  if common == 1 {
    wide = WideRatio { is_negative, top: total, bottom: mul_wide(rest, other_rest) }
    proof ratio.sum_is_reduced(wide.exact(), @exact(), other.exact(), rest, other_rest, 1, 1)
    return wide
  }

  still_common = word_gcd(common, divided(total, common).1)
  proof divisors.gcd_step(total.value(), common, total.value() / common)
  proof divisors.quotients_are_rests(total.value(), common)
  spec kept = common / still_common
  proof division_is_unique(other.bottom, still_common, other_rest * kept, 0)
  wide = WideRatio {
    is_negative,
    top: divided(total, still_common).0,
    bottom: mul_wide(rest, other.bottom / still_common),
  }

  prove wide.exact().top * still_common == with_sign(is_negative, total.value())
  proof ratio.sum_is_reduced(
    wide.exact(),
    @exact(),
    other.exact(),
    rest,
    other_rest,
    kept,
    still_common,
  )
  wide
}

inline fn signed_sum(
  is_negative: Bool,
  a: U128,
  other_is_negative: Bool,
  b: U128,
) -> (Bool, U128)? {
  claim if result is some((is_total_negative, total)) {
    with_sign(is_total_negative, total.value())
      == with_sign(is_negative, a.value()) + with_sign(other_is_negative, b.value())
  }

  if is_negative == other_is_negative {
    (is_negative, try a.checked_add(b))
  } else if a.less(b) {
    (other_is_negative, b.wrapping_sub(a))
  } else {
    (is_negative, a.wrapping_sub(b))
  }
}

pub inline fn WordRatio.times(self, other: WordRatio) -> WideRatio {
  claim result.exact().is_product_of(@exact(), other.exact()) and result.bottom.value() > 0

  require @bottom > 0, other.bottom > 0

  (down, up) = (word_gcd(@top, other.bottom), word_gcd(other.top, @bottom))
  wide = WideRatio {
    is_negative: @is_negative != other.is_negative,
    top: mul_wide(@top / down, other.top / up),
    bottom: mul_wide(@bottom / up, other.bottom / down),
  }

  proof divisors.quotients_are_rests(@top, other.bottom)
  proof ratio.product_is_reduced(
    wide.exact(),
    @exact(),
    other.exact(),
    Ratio { top: @top / down, bottom: other.bottom / down },
    Ratio { top: other.top / up, bottom: @bottom / up },
  )
  wide
}

pub inline fn WideRatio.numerator(self) -> Integer {
  Integer.from_sign_and_magnitude(@is_negative, nat_of(@top))
}

pub inline fn WideRatio.denominator(self) -> Nat { nat_of(@bottom) }

pub inline fn nat_of(n: U128) -> Nat {
  claim result.value() == n.value()

  if n.high != 0 { return Nat { limbs: [n.low, n.high] } }
  if n.low != 0 { Nat { limbs: [n.low] } } else { Nat.zero() }
}

// Returns the quotient and the remainder.
inline fn divided(n: U128, divisor: u64) -> (U128, u64) {
  claim result.0.value() == n.value() / divisor and result.1 == n.value() % divisor

  require divisor > 0

  if n.high == 0 { return (U128 { low: n.low / divisor }, n.low % divisor) }
  (low, remainder) = (n.high % divisor).div_wide(n.low, divisor)
  (U128 { high: n.high / divisor, low }, remainder)
}

// The claims above are written in terms of these definitions, which are never compiled.

pub spec fn WordRatio.exact(self) -> Ratio {
  Ratio { top: with_sign(@is_negative, @top), bottom: @bottom }
}

pub spec fn WideRatio.exact(self) -> Ratio {
  Ratio { top: with_sign(@is_negative, @top.value()), bottom: @bottom.value() }
}
