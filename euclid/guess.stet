// Guesses steps of Euclid's algorithm from the two leading words of a pair of long numbers, and
// keeps only those that are certain to hold whatever the other words are.
part proofs/guess

import u128 { U128 }

// Two rounds with cofactors below this limit combine to cofactors below 2^63.
const round_limit: u64 = 1 << 31

// Consecutive steps of Euclid's algorithm, collected in four cofactors. An even number of steps
// turns the pair (a, b) into (u0 a - v0 b, v1 b - u1 a), and an odd number into the negatives of
// those.
pub data Steps { u0: u64, v0: u64, u1: u64, v1: u64, is_odd: Bool }

// The steps that were taken on a pair of single words, and what they left of the pair.
data Round { steps: Steps, larger: u64, smaller: u64 }

// Returns about 57 bits' worth of steps, or none if not even one step is certain. `larger` and
// `smaller` are cut from the whole numbers at the same bit, best so that `larger` fills its words.
//
// After the steps, the smaller number and the gap between the two are both at least 2^floor_bits.
// That's counted from the cut, so it may be negative.
pub fn certain_steps(larger: U128, smaller: U128, floor_bits: Int) -> Steps? {
  claim if result is some(steps) { steps.are_certain_for(value_of(larger), value_of(smaller)) }
  claim if result is some(steps) { steps.v1 < 1 << 63 }

  first = try run_round(larger.high, smaller.high, floor_bits - 64)

  // The first round used up half of each high word, and the low words refill them.
  Steps { u0, v0, u1, v1, is_odd } = first.steps
  from_low0 = i128(u0) * larger.low - i128(v0) * smaller.low
  from_low1 = i128(v1) * smaller.low - i128(u1) * larger.low
  left0 = (i128(first.larger) << 32) + ((if is_odd { -from_low0 } else { from_low0 }) >> 32)
  left1 = (i128(first.smaller) << 32) + ((if is_odd { -from_low1 } else { from_low1 }) >> 32)
  shift = u64(left0 >> 64).bit_width()

  proof doubt_is_bounded(first.steps, larger.high, smaller.high, 1 << 64, larger.low, smaller.low)

  (next_larger, next_smaller) = (u64(left0 >> shift), u64(left1 >> shift))
  second = run_round(next_larger, next_smaller, floor_bits - 32 - shift) else return first.steps

  proof rounds_combine(
    first.steps,
    second.steps,
    value_of(larger),
    value_of(smaller),
    next_larger,
    next_smaller,
    (1 << shift) * (1 << 32),
  )
  followed_by(first.steps, second.steps)
}

// Runs Euclid's algorithm on two words, for as long as its steps are certain.
//
// Each word stands for a true value that's between 1/2 below it and 3/2 above it. The cofactors
// multiply that doubt, so a remainder is off by less than twice its `v`. A quotient is right if the
// true remainder is positive and less than the one before, so the loop stops as soon as the doubt
// could change either. This is Jebelean's condition, with a wider margin.
inline fn run_round(larger: u64, smaller: u64, floor_bits: Int) -> Round? {
  claim if result is some(round) {
    round.larger == round.steps.larger_left(larger, smaller)
      and round.smaller == round.steps.smaller_left(larger, smaller)
      and round.steps.have_margin_for(larger, smaller)
  }

  if floor_bits >= 63 or smaller == 0 or smaller > larger { return none }
  floor = u64(1) << max(floor_bits, 0)

  var r0 = larger, r1 = smaller, is_odd = false
  var u0: u64 = 1, v0: u64 = 0, u1: u64 = 0, v1: u64 = 1
  loop {
    invariant 0 < r1 <= r0 and v0 <= v1 < round_limit
    invariant r0 == if is_odd { v0 * smaller - u0 * larger } else { u0 * larger - v0 * smaller }
    invariant r1 == if is_odd { u1 * larger - v1 * smaller } else { v1 * smaller - u1 * larger }
    invariant u0 * v1 - v0 * u1 == if is_odd { -1 } else { 1 }
    invariant if v0 == 0 {
      u0 == 1 and u1 == 0 and v1 == 1
    } else {
      u0 <= v0 and u0 <= u1 <= v1 and r1 > 2 * v1 and r0 - r1 > 2 * (v0 + v1)
    }

    quotient = r0 / r1
    r2 = r0 % r1
    v2 = v0 + quotient * v1
    if v2 >= round_limit or r2 < floor + 2 * v2 or r1 - r2 < floor + 2 * (v1 + v2) { break }

    (u0, u1) = (u1, u0 + quotient * u1)
    (v0, v1) = (v1, v2)
    (r0, r1) = (r1, r2)
    is_odd = not is_odd
  }

  if v0 == 0 { return none }
  Round { steps: Steps { u0, v0, u1, v1, is_odd }, larger: r0, smaller: r1 }
}

fn followed_by(first: Steps, second: Steps) -> Steps {
  Steps {
    u0: second.u0 * first.u0 + second.v0 * first.u1,
    v0: second.u0 * first.v0 + second.v0 * first.v1,
    u1: second.u1 * first.u0 + second.v1 * first.u1,
    v1: second.u1 * first.v0 + second.v1 * first.v1,
    is_odd: first.is_odd != second.is_odd,
  }
}

// The claims above are written in terms of these definitions, which are never compiled.

pub spec fn value_of(n: U128) -> Int { n.high * (1 << 64) + n.low }

pub spec fn Steps.larger_left(self, a: Int, b: Int) -> Int {
  if @is_odd { @v0 * b - @u0 * a } else { @u0 * a - @v0 * b }
}

pub spec fn Steps.smaller_left(self, a: Int, b: Int) -> Int {
  if @is_odd { @u1 * a - @v1 * b } else { @v1 * b - @u1 * a }
}

// Whether the cofactors are those of at least one step. The determinant means that the steps can be
// undone in whole numbers, so they keep every common divisor, and add none.
pub spec fn Steps.are_well_formed(self) -> Bool {
  @u0 * @v1 - @v0 * @u1 == (if @is_odd { -1 } else { 1 })
    and @u0 <= @v0
    and @u0 <= @u1 <= @v1
    and 1 <= @v0 <= @v1
}

// Jebelean's condition on the leading parts of two numbers. `certain_steps_hold` shows that it's
// enough.
pub spec fn Steps.are_certain_for(self, a: Int, b: Int) -> Bool {
  @are_well_formed()
    and @smaller_left(a, b) > @v1
    and @larger_left(a, b) - @smaller_left(a, b) > @v0 + @v1
}

spec fn Steps.have_margin_for(self, a: Int, b: Int) -> Bool {
  @are_well_formed()
    and @v1 < round_limit
    and @smaller_left(a, b) > 2 * @v1
    and @larger_left(a, b) - @smaller_left(a, b) > 2 * (@v0 + @v1)
}

// Whatever follows the leading parts x and y, and however long it is, certain steps leave two
// positive numbers with the larger first. A quotient that was too large or too small wouldn't.
pub proof fn certain_steps_hold(steps: Steps, x: Int, y: Int, unit: Int, x_tail: Int, y_tail: Int) {
  require steps.are_certain_for(x, y), 0 <= x_tail < unit, 0 <= y_tail < unit

  spec a = x * unit + x_tail
  spec b = y * unit + y_tail
  claim 0 < steps.smaller_left(a, b) < steps.larger_left(a, b)

  doubt_is_bounded(steps, x, y, unit, x_tail, y_tail)
}
