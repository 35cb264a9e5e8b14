// What binary32.tests and binary64.tests share, and a test of both sizes together.
import random { Rng }
import ./fractions { Fraction }
import ./helpers/ratios { power_of }

// The bits of a finite float that isn't negative, often at the edge of a power of two or the range.
pub fn any_bits(edit rng: Rng, exponent_bits: Int, fraction_bits: Int) -> u64 {
  (largest, unit) = ((1 << exponent_bits) - 2, 1 << fraction_bits)

  // These go from a little below 1 to a little past where every float is a whole number.
  ordinary = largest / 2 + rng.between(-7, fraction_bits + 10)
  exponent = [0, 1, largest, ordinary, rng.below(largest + 1)][rng.below(5)]
  choices = [0, 1, unit - 1, rng.below(unit), rng.below(1 << rng.below(fraction_bits))]
  u64(exponent * unit + choices[rng.below(5)])
}

// Values from one float toward the next, each with the bits that it should round to. `below` is the
// value of the bits `low`, and `above` is that of `low + 1`.
pub fn values_around_tie(
  edit rng: Rng,
  low: u64,
  below: Fraction,
  above: Fraction,
) -> List<(Fraction, u64)> {
  (half, hair) = (Fraction.new(1, 2), power_of(u64(rng.between(2, 3)), -rng.between(2, 300)))
  parts = [
    (Fraction.from_int(0), low),
    (hair, low),
    (half.sub(hair), low),
    (half, low + low % 2),
    (half.add(hair), low + 1),
    (Fraction.from_int(1).sub(hair), low + 1),
  ]

  gap = above.sub(below)
  parts.map(((part, bits)) => (below.add(gap.mul(part)), bits))
}

test "a tenth is a different fraction at each size, and each converts to the other size" {
  (narrow, wide) = (Fraction.from_f32(0.1), Fraction.from_float(0.1))
  expect narrow.to_float() == 0.10000000149011612
  expect wide.to_f32() == 0.1
  expect narrow.compare(wide) == 1
}
