import random { Rng }
import ./euclid/plain { plain_gcd }
import ./fractions { CountOutOfRange, Fraction }
import ./helpers/nats { any_nat, nat }
import ./helpers/ratios { power_of, whole }

pub type Exponent = Int where -1200 <= it <= 1200

// The slow model. It finds the multiples of the unit on each side, and chooses between them.
pub fn plain_round(x: Fraction, places: Exponent, way: Round) -> Fraction {
  unit = power_of(10, -places)
  count = x.div(unit)
  floor = count.numerator.div_rem_floor(count.denominator.to_integer()) else panic("it isn't 0")
  below = Fraction.from_integers(floor.quotient, Integer.from_int(1)).mul(unit)
  if below == x { return x }

  above = below.add(unit)
  (inner, outer) = if x.numerator.negative { (above, below) } else { (below, above) }
  even = if floor.quotient.magnitude.is_odd() { above } else { below }
  side = x.sub(below).compare(above.sub(x))
  match way {
    :floor => below
    :ceiling => above
    :down => inner
    :up => outer
    _ if side < 0 => below
    _ if side > 0 => above
    :half_even => even
    :half_down => inner
    :half_up => outer
  }
}

// The model for significant digits, which counts its way to the first.
pub fn plain_round_to_digits(x: Fraction, digits: Exponent, way: Round) -> Fraction {
  if x.numerator.is_zero() { return x }

  size = if x.numerator.negative { x.neg() } else { x }
  var exponent = 0
  while size.compare(power_of(10, exponent)) < 0 { exponent -= 1 }
  while size.compare(power_of(10, exponent + 1)) >= 0 { exponent += 1 }
  plain_round(x, digits - 1 - exponent, way)
}

// Any fraction, or one that's at a tie or a boundary for these places, or a hair from one.
pub fn awkward_fraction(edit rng: Rng, places: Exponent) -> Fraction {
  size = if rng.chance(0.25) {
    whole(any_nat(edit rng, rng.below(4))).div(whole(any_nat(edit rng, rng.below(4)).add(nat(1))))
  } else {
    units = [whole(any_nat(edit rng, rng.below(3))), power_of(10, rng.below(25))][rng.below(2)]
    hair = power_of(3, -rng.between(2, 200)).mul(Fraction.from_int(rng.between(-1, 1)))
    units.add(Fraction.new(rng.between(-2, 2), 2)).add(hair).mul(power_of(10, -places))
  }

  if rng.chance(0.5) { size.neg() } else { size }
}

test "each way of rounding has its own side of a tie" {
  way = each(Round.all)
  expected = if way is :floor | :up | :half_up { "-267/100" } else { "-133/50" }
  expect "{Fraction.parse("-2.665").round(2, way)}" == expected
}

test "no places is a whole number, and fewer are tens and hundreds" {
  expect Fraction.new(-7, 2).round(0, :floor) == Fraction.from_int(-4)
  expect Fraction.from_int(1250).round(-2, :half_even) == Fraction.from_int(1200)
  expect Fraction.from_int(-49).round(-2, :half_up) == Fraction.from_int(0)
  expect Fraction.new(1, 3).round(-2, :up) == Fraction.from_int(100)
}

test "a value that already fits is unchanged" {
  (text, places) = each(("0", -3), ("-1200", -2), ("7", 0), ("-1/8", 3), ("1/8", 150))
  expect Fraction.parse(text).round(places, each(Round.all)) == Fraction.parse(text)
}

test "rounding agrees with the model, and is in lowest terms" (seed: u64, way: Round) {
  var rng = random.new(seed)
  places = rng.between(-30, 120)
  x = awkward_fraction(edit rng, places)
  found = x.round(places, way)
  expect found == plain_round(x, places, way)
  expect plain_gcd(found.numerator.magnitude, found.denominator) == nat(1)
}

test "too many places are refused, with what's allowed" {
  places = each(10_000_001, -10_000_001, Int.max_value(), Int.min_value())
  refusal = CountOutOfRange { least: -10_000_000, most: 10_000_000 }
  expect Fraction.from_int(0).round(places, :floor) fails refusal
  expect "{refusal}" == "the count must be from -10,000,000 to 10,000,000"
}
