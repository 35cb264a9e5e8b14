import random
import ./fractions { CountOutOfRange, Fraction }
import ./rounding { awkward_fraction, plain_round, power_of }

fn is_digits(text: Str) -> Bool { not text.is_empty() and text.bytes.all(c => c.is_digit()) }

// Whether the text is a whole number with no padding, and no sign but a minus.
fn is_plain_number(text: Str) -> Bool {
  digits = text.trim_prefix("-")
  is_digits(digits) and (digits == "0" or not digits.starts_with("0"))
}

// Whether the text has exactly this many digits after a point, or no point if that's 0 or fewer.
fn has_places(text: Str, places: Int) -> Bool {
  after = text.cut('.').1 else return places <= 0
  is_digits(after) and after.size == places
}

test "fixed text takes each way's side of a tie" {
  way = each(Round.all)
  expected = if way is :floor | :up | :half_up { "-2.67" } else { "-2.66" }
  expect Fraction.parse("-2.665").to_fixed(2, way) == expected
}

test "fixed text is rounded once, however near a tie it is" {
  expect Fraction.new(1, 8).to_fixed(2, :half_even) == "0.12"
  expect Fraction.new(1, 8).add(power_of(10, -400)).to_fixed(2, :half_even) == "0.13"
}

test "fixed text has all of its places, and no point without any" {
  expect Fraction.new(1, 2).to_fixed(3, :half_even) == "0.500"
  expect Fraction.new(-123, 10).to_fixed(2, :half_even) == "-12.30"
  expect Fraction.new(-7, 2).to_fixed(0, :floor) == "-4"
  expect Fraction.from_int(1250).to_fixed(-2, :half_even) == "1200"
  expect Fraction.from_int(each(49, -49)).to_fixed(-2, :half_even) == "0"
}

test "a value that rounds to zero has no minus sign" {
  expect Fraction.new(-1, 1000).to_fixed(2, :half_even) == "0.00"
  expect Fraction.new(-1, 1000).to_fixed(2, :floor) == "-0.01"
}

test "fixed text is well formed, and reads back as the rounded value" (seed: u64, way: Round) {
  var rng = random.new(seed)
  places = [rng.between(-2, 2), rng.between(-30, 120)][rng.below(2)]
  x = awkward_fraction(edit rng, places)
  (text, rounded) = (x.to_fixed(places, way), plain_round(x, places, way))
  expect Fraction.parse(text) == rounded
  expect is_plain_number(text.cut('.').0) and has_places(text, places)
  expect text.starts_with("-") == rounded.numerator.negative
}

test "fixed text refuses too many places" {
  places = each(10_000_001, -10_000_001, Int.max_value(), Int.min_value())
  expect Fraction.new(1, 7).to_fixed(places, :half_even) fails CountOutOfRange {
    least: -10_000_000,
    most: 10_000_000,
  }
}
