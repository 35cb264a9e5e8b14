import random
import ./fractions { CountOutOfRange, Fraction }
import ./helpers/ratios { power_of }
import ./rounding { awkward_fraction, plain_round, plain_round_to_digits }

fn is_digits(text: Str) -> Bool { not text.is_empty() and text.bytes.all(c => c.is_digit()) }

// Whether the text is a whole number with no padding, and no sign but a minus.
fn is_plain_number(text: Str) -> Bool {
  digits = text.trim_prefix("-")
  is_digits(digits) and (digits == "0" or not digits.starts_with("0"))
}

// Whether the text has exactly this many digits after a point, or no point if that's 0 or fewer.
fn has_places(text: Str, places: Int) -> Bool {
  after = text.cut('.').1 else return places <= 0
  is_digits(after) and after.size == places
}

test "fixed text takes each way's side of a tie" {
  way = each(Round.all)
  expected = if way is :floor | :up | :half_up { "-2.67" } else { "-2.66" }
  expect Fraction.parse("-2.665").to_fixed(2, way) == expected
}

test "fixed text is rounded once, however near a tie it is" {
  expect Fraction.new(1, 8).to_fixed(2, :half_even) == "0.12"
  expect Fraction.new(1, 8).add(power_of(10, -400)).to_fixed(2, :half_even) == "0.13"
}

test "fixed text has all of its places, and no point without any" {
  expect Fraction.new(1, 2).to_fixed(3, :half_even) == "0.500"
  expect Fraction.new(-123, 10).to_fixed(2, :half_even) == "-12.30"
  expect Fraction.new(-7, 2).to_fixed(0, :floor) == "-4"
  expect Fraction.from_int(1250).to_fixed(-2, :half_even) == "1200"
  expect Fraction.from_int(each(49, -49)).to_fixed(-2, :half_even) == "0"
}

test "a value that rounds to zero has no minus sign" {
  expect Fraction.new(-1, 1000).to_fixed(2, :half_even) == "0.00"
  expect Fraction.new(-1, 1000).to_fixed(2, :floor) == "-0.01"
}

test "rounding can carry into a new digit of fixed text" {
  x = Fraction.parse("-999.995")
  expect x.to_fixed(2, :half_even) == "-1000.00"
  expect x.to_fixed(2, :half_down) == "-999.99"
  expect x.to_fixed(-3, :half_down) == "-1000"
}

test "fixed text is well formed, and reads back as the rounded value" (seed: u64, way: Round) {
  var rng = random.new(seed)
  places = [rng.between(-2, 2), rng.between(-30, 120)][rng.below(2)]
  x = awkward_fraction(edit rng, places)
  (text, rounded) = (x.to_fixed(places, way), plain_round(x, places, way))
  expect Fraction.parse(text) == rounded
  expect is_plain_number(text.cut('.').0) and has_places(text, places)
  expect text.starts_with("-") == rounded.numerator.negative
}

test "fixed text refuses too many places" {
  places = each(10_000_001, -10_000_001, Int.max_value(), Int.min_value())
  expect Fraction.new(1, 7).to_fixed(places, :half_even) fails CountOutOfRange {
    least: -10_000_000,
    most: 10_000_000,
  }
}

test "scientific text has all of its digits, and a bare exponent" {
  expect Fraction.new(1, 7000).to_scientific(3, :half_even) == "1.43e-4"
  expect Fraction.from_int(0).to_scientific(3, each(Round.all)) == "0.00e0"
  expect Fraction.from_int(0).to_scientific(1, :up) == "0e0"
  expect Fraction.from_int(-250).to_scientific(1, :half_even) == "-2e2"
  expect Fraction.from_int(1000).to_scientific(6, :up) == "1.00000e3"
}

test "rounding up to a power of ten moves the exponent" {
  expect Fraction.parse("9.995").to_scientific(3, :half_even) == "1.00e1"
  expect Fraction.parse("9.995").to_scientific(3, :down) == "9.99e0"
  expect Fraction.parse("9.5").to_scientific(1, :half_even) == "1e1"
  expect Fraction.parse("-0.991").to_scientific(2, :floor) == "-1.0e0"
}

test "the exponent is right on each side of a power of ten" {
  exponent = each(-400, -20, -1, 0, 1, 3, 19, 400)
  (power, hair) = (power_of(10, exponent), power_of(3, -1000))
  expect power.to_scientific(2, :up) == "1.0e{exponent}"
  expect power.add(hair).to_scientific(2, :up) == "1.1e{exponent}"
  expect power.sub(hair).to_scientific(2, :down) == "9.9e{exponent - 1}"
}

test "scientific text is well formed, and reads back as the rounded value" (seed: u64, way: Round) {
  var rng = random.new(seed)
  places = rng.between(-30, 30)
  x = awkward_fraction(edit rng, places)

  // The tie or the boundary is at the last of these digits.
  awkward_digits = x.mul(power_of(10, places)).to_fixed(0, :down).trim_prefix("-").size
  digits = [awkward_digits, rng.between(1, 40)][rng.below(2)]
  text = x.to_scientific(digits, way)
  expect Fraction.parse(text) == plain_round_to_digits(x, digits, way)

  (mantissa, some(exponent)) = text.cut('e') else panic("there's no exponent")
  first = mantissa.cut('.').0.trim_prefix("-")
  expect first.size == 1 and (first == "0") == x.numerator.is_zero()
  expect has_places(mantissa, digits - 1) and is_plain_number(exponent) and exponent != "-0"
}

test "a count of digits outside its range is refused" {
  digits = each(0, -1, 10_000_001, Int.max_value(), Int.min_value())
  expect Fraction.from_int(each(0, 1)).to_scientific(digits, :half_even) fails CountOutOfRange {
    least: 1,
    most: 10_000_000,
  }
}
