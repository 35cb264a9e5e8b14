import random { Rng }
import ./fractions { Fraction, NotFinite }
import ./rounding { power_of }

// The bits of a finite float that isn't negative, often at the edge of a power of two or the range.
fn any_bits(edit rng: Rng) -> u32 {
  exponent = [0, 1, 254, rng.between(120, 160), rng.below(255)][rng.below(5)]
  fraction = [0, 1, (1 << 23) - 1, rng.below(1 << 23), rng.below(1 << rng.below(23))][rng.below(5)]
  u32(exponent * (1 << 23) + fraction)
}

// The slow model, which reads those bits as IEEE 754 defines them.
fn plain_value(bits: u32) -> Fraction {
  (exponent, fraction) = (Int(bits >> 23), Fraction.new(bits % (1 << 23), 1 << 23))
  if exponent == 0 { return fraction.mul(power_of(2, -126)) }
  fraction.add(Fraction.from_int(1)).mul(power_of(2, exponent - 127))
}

test "a 32-bit float gives its exact value, and not that of its printed form" {
  tenth = Fraction.from_f32(F32.from_bits(0x3dcc_cccd))
  expect "{tenth}" == "13421773/134217728"
  expect tenth.closest(1000) == Fraction.new(1, 10)
  expect Fraction.from_f32(F32.from_bits(1)) == power_of(2, -149)
  expect Fraction.from_f32(F32.max_value()) == power_of(2, 128).sub(power_of(2, 104))
  expect Fraction.from_f32(F32.from_bits(each(0, 1 << 31))) == Fraction.from_int(0)
}

test "a 32-bit infinity and NaN are refused" {
  expect Fraction.from_f32(each(F32.infinity(), -F32.infinity(), F32.nan())) fails NotFinite {}
}

test "a 32-bit float's fraction agrees with the model" (seed: u64) {
  var rng = random.new(seed)
  bits = any_bits(edit rng)
  expect Fraction.from_f32(F32.from_bits(bits)) == plain_value(bits)
  expect Fraction.from_f32(F32.from_bits(bits + (1 << 31))) == plain_value(bits).neg()
}
