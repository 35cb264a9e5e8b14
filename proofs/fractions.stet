part of fractions

spec fn Fraction.exact(self) -> Ratio { Ratio { top: @top(), bottom: @bottom() } }
spec fn Fraction.unsigned(self) -> Ratio { Ratio { top: @top().abs(), bottom: @bottom() } }

proof fn is_its_own_closest(x: Fraction, limit: Int) {
  require floats_are_exact(), x.bottom() <= limit
  claim x.is_closest_to(x, limit)

  prove every other: Fraction { x.beats(other, x) } by {
    if other.distance_to(x) == 0 { x.equals_by_value(other) }
  }
}

// The closest fraction to -x is the negative of the closest to x.
proof fn sign_is_restored(x: Fraction, found: Fraction, limit: Int) {
  require neighbors.is_closest(x.unsigned(), found.unsigned(), limit)
  require found.top() == with_sign(x.top() < 0, found.top().abs())
  claim found.is_closest_to(x, limit)

  prove every other: Fraction {
    if other.bottom() <= limit { found.beats(other, x) }
  } by {
    spec mirrored = Ratio { top: with_sign(x.top() < 0, other.top()), bottom: other.bottom() }
    neighbors.closest_beats(x.unsigned(), found.unsigned(), mirrored, limit)
  }
}
