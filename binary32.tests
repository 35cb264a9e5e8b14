import random
import ./float_bits { any_bits, values_around_tie }
import ./fractions { Fraction, NotFinite, TooLargeForF32 }
import ./helpers/ratios { power_of }

// The slow model, which reads the bits of a float that isn't negative as IEEE 754 defines them.
fn plain_value(bits: u32) -> Fraction {
  (exponent, fraction) = (Int(bits >> 23), Fraction.new(bits % (1 << 23), 1 << 23))
  if exponent == 0 { return fraction.mul(power_of(2, -126)) }
  fraction.add(Fraction.from_int(1)).mul(power_of(2, exponent - 127))
}

test "a 32-bit float gives its exact value, and not that of its printed form" {
  tenth = Fraction.from_f32(F32.from_bits(0x3dcc_cccd))
  expect "{tenth}" == "13421773/134217728"
  expect tenth.closest(1000) == Fraction.new(1, 10)
  expect Fraction.from_f32(F32.from_bits(1)) == power_of(2, -149)
  expect Fraction.from_f32(F32.max_value()) == power_of(2, 128).sub(power_of(2, 104))
  expect Fraction.from_f32(F32.from_bits(each(0, 1 << 31))) == Fraction.from_int(0)
}

test "a 32-bit infinity and NaN are refused" {
  expect Fraction.from_f32(each(F32.infinity(), -F32.infinity(), F32.nan())) fails NotFinite {}
}

test "a 32-bit float's fraction agrees with the model" (seed: u64) {
  var rng = random.new(seed)
  bits = u32(any_bits(edit rng, exponent_bits: 8, fraction_bits: 23))
  expect Fraction.from_f32(F32.from_bits(bits)) == plain_value(bits)
  expect Fraction.from_f32(F32.from_bits(bits + (1 << 31))) == plain_value(bits).neg()
}

test "a fraction gives the nearest 32-bit float, however long its parts are" {
  long = power_of(10, 400)
  expect Fraction.new(1, 3).to_f32().bits() == 0x3eaa_aaab
  expect long.add(Fraction.from_int(1)).div(long.mul(Fraction.from_int(3))).to_f32().bits()
    == 0x3eaa_aaab
  expect Fraction.new(-5, 2).to_f32() == -2.5
  expect Fraction.parse("0.1").to_f32().bits() == 0x3dcc_cccd
}

test "a tie goes to the even 32-bit float" {
  expect Fraction.from_int(16_777_217).to_f32() == 16_777_216.0
  expect Fraction.from_int(16_777_219).to_f32() == 16_777_220.0
  expect Fraction.parse("-16777217.5").to_f32() == -16_777_218.0
}

test "a 32-bit float is rounded once, even where the 64-bit one is a tie" {
  hair = power_of(10, -400)
  (above, below) =
    (Fraction.from_int(16_777_217).add(hair), Fraction.from_int(16_777_219).sub(hair))
  expect above.to_float() == 16_777_217.0 and above.to_f32() == 16_777_218.0
  expect below.to_float() == 16_777_219.0 and below.to_f32() == 16_777_218.0
  expect power_of(2, -150).add(hair).to_f32().bits() == 1
}

test "zero is positive at 32 bits, and a value that rounds to zero keeps its sign" {
  expect Fraction.from_int(3).mul(power_of(2, -151)).to_f32().bits() == 1
  expect Fraction.parse(each("0", "-0")).to_f32().bits() == 0

  tiny = each(power_of(2, -150), Fraction.parse("1e-50"), Fraction.parse("1e-400"))
  expect tiny.to_f32().bits() == 0 and tiny.neg().to_f32().bits() == 1 << 31
}

test "a value that would round to a 32-bit infinity is refused" {
  expect Fraction.parse("3.4028235e38").to_f32() == F32.max_value()
  expect Fraction.parse(each("3.5e38", "-1e39", "1e400")).to_f32() fails TooLargeForF32 {}
  expect "{TooLargeForF32 {}}" == "the number is too large for a 32-bit float"
}

test "the 32-bit range ends exactly halfway from the largest float to 2^128" {
  edge = power_of(2, 128).sub(power_of(2, 103))
  inside = edge.sub(power_of(each(2, 3), each(0, -1, -400)))
  expect edge.to_f32() fails TooLargeForF32 {}
  expect edge.neg().to_f32() fails TooLargeForF32 {}
  expect inside.to_f32() == F32.max_value() and inside.neg().to_f32() == -F32.max_value()
}

test "a finite 32-bit float comes back from its fraction" (x: F32) {
  if x.is_finite() { expect Fraction.from_f32(x).to_f32() == x }
}

test "a value between 32-bit floats goes to the nearer, and a tie to the even one" (seed: u64) {
  var rng = random.new(seed)
  low = min(
    u32(any_bits(edit rng, exponent_bits: 8, fraction_bits: 23)),
    F32.max_value().bits() - 1,
  )
  for (x, bits) in values_around_tie(edit rng, low, plain_value(low), plain_value(low + 1)) {
    expect x.to_f32().bits() == bits
    expect x.numerator.is_zero() or x.neg().to_f32().bits() == bits + (1 << 31)
  }
}

test "a ratio of short numbers gives the 32-bit float that dividing them does" (n: i16, d: u16) {
  expect Fraction.new(n, Int(d) + 1).to_f32() == F32(n) / F32(Int(d) + 1)
}
