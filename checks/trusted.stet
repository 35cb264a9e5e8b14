// Checks what trusted.stet takes on trust, with the real vector code and up to the longest numbers
// that each function is given. The answers come from the `big` library.
import big { Nat }
import random { Rng }
import ../arithmetic/long_division { long_divide }
import ../arithmetic/product { max_transform_words, transformed_product }
import ../euclid/lehmer { after_passes }
import ../euclid/run { Run }
import ../helpers/nats { few_runs_nat, random_nat }
import ./verdict { check }

// A number of about this many words, which is as often extreme as random.
fn any_number(edit rng: Rng, digit_bits: Size, words: Int) -> Nat {
  if rng.chance(0.5) {
    random_nat(edit rng, words)
  } else {
    few_runs_nat(edit rng, digit_bits, max(words * 64 / digit_bits - 1, 1))
  }
}

// A transform that gave up would still leave the product right, so this is what would notice.
fn check_transforms() {
  var rng = random.new(1), agrees = true
  for round in 0..400 {
    words = if round % 2 == 0 {
      max_transform_words
    } else {
      2 + rng.below(max_transform_words - 1)
    }

    first = if round % 4 == 0 { words / 2 } else { 1 + rng.below(words - 1) }
    (a, b) = (any_number(edit rng, 16, first), any_number(edit rng, 16, words - first))
    agrees = agrees and transformed_product(a, b) == a.mul(b)
    if round % 4 == 0 { agrees = agrees and transformed_product(a, a) == a.mul(a) }
  }

  check("a transform is exact, and has no coefficient in doubt", agrees)
}

fn check_long_divisions() {
  var rng = random.new(2), agrees = true
  for round in 0..4000 {
    divisor = any_number(edit rng, 48, 1 + rng.below(if round % 20 == 0 { 5000 } else { 250 }))
    quotient = any_number(edit rng, 48, 1 + rng.below(if round % 20 == 1 { 5000 } else { 250 }))
    multiple = quotient.mul(divisor)
    for dividend in [multiple, multiple.add(divisor.shr(1)), quotient.shl(divisor.bit_length())] {
      agrees = agrees and dividend.div_rem(divisor) == long_divide(dividend, divisor)
    }
  }

  check("a long division is exact", agrees)
}

fn check_passes() {
  var rng = random.new(3), keeps_gcd = true, carries_on = true, moves = 0
  for round in 0..1500 {
    words = 1 + rng.below(if round % 10 == 0 { 1500 } else { 200 })
    factor = any_number(edit rng, 51, 1 + rng.below(2) * rng.below(words))
    b = any_number(edit rng, 51, words).mul(factor)
    a = any_number(edit rng, 51, words).mul(factor).add(b)
    if after_passes(a, b) is some((larger, smaller)) {
      keeps_gcd = keeps_gcd and larger.compare(smaller) > 0 and larger.gcd(smaller) == a.gcd(b)
      moves += 1
    }

    // The second call starts from long cofactors.
    var run = Run(a, b)
    high_floor = rng.below(a.bit_length())
    for floor_bits in [high_floor, rng.below(high_floor + 1)] {
      later = run.after_passes(floor_bits)
      carries_on =
        carries_on and leads_back(later, a, b) and (later == run or is_above(later, floor_bits))
      run = later
    }
  }

  check("passes keep the common divisor", keeps_gcd and moves > 750)
  check("passes keep a run's cofactors, and its floor", carries_on)
}

fn leads_back(run: Run, a: Nat, b: Nat) -> Bool {
  (down, up) = (run.u0.mul(run.v1), run.v0.mul(run.u1))
  (if run.is_odd { up.checked_sub(down) } else { down.checked_sub(up) }) == Nat.from_u64(1)
    and run.v1.mul(run.larger).add(run.v0.mul(run.smaller)) == a
    and run.u1.mul(run.larger).add(run.u0.mul(run.smaller)) == b
    and run.v0.compare(run.v1) <= 0
    and (run.v0.is_zero() or run.u0.compare(run.u1) <= 0)
}

fn is_above(run: Run, floor_bits: Int) -> Bool {
  gap = run.larger.checked_sub(run.smaller) else return false
  min(gap.bit_length(), run.smaller.bit_length()) > floor_bits
}

fn main() {
  check_transforms()
  check_long_divisions()
  check_passes()
}
