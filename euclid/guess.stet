// Guesses steps of Euclid's algorithm from the two leading words of a pair of long numbers, and
// keeps only those that are certain to hold whatever the other words are.
part proofs/guess

import big
import ./cofactors { Cofactors, euclid_reaches, no_steps, one_step }
import ./leaps { Leap, leaps, ratio_bits, scale }

// A guess starts from about this many bits of the larger number.
pub const window_bits = 126

// Every cofactor is smaller than 2^cofactor_bits, which is what a pass has room for.
pub const cofactor_bits = 49

// Each of the two rounds stops once it has removed this many of its 62 bits.
const round_bits = 21

// A round's last quotient may take it this many bits further.
const overshoot_bits = 7

// The leading part of a long number. The true value, on the same scale, differs by less than
// `window_doubt`.
pub type Window = i128 where -(3 << 125) < it < 3 << 125

pub const window_doubt = 4

// A round starts from words below this.
const max_round_word = 3 << 61

// Consecutive steps of Euclid's algorithm, collected in four cofactors. They turn the pair (a, b)
// into (u0 a + v0 b, u1 a + v1 b). The cofactors' signs alternate, both across and down.
pub data Steps { u0: Int, v0: Int, u1: Int, v1: Int }

// A remainder of a pair of single words. Its two cofactors share a word, as v 2^32 + u, so that one
// product updates both.
data Remainder { value: Int, cofactors: Int }

// Returns about 45 bits' worth of steps, or none if not even one step is certain. `larger` and
// `smaller` are cut from the whole numbers at the same bit, best so that `larger` fills its window.
//
// After the steps, the smaller number and the gap between the two are both at least 2^floor_bits.
// That's counted from the cut, so it may be negative.
//
// A guess mostly waits for its divisions, so it calls `meanwhile` after starting each of them.
// There are about ten.
pub inline fn certain_steps(
  larger: Window,
  smaller: Window,
  floor_bits: Int,
  meanwhile: fn(),
) -> Steps? {
  require floor_bits > -(1 << 62)

  claim if result is some(steps) { steps.are_certain_for(larger, smaller, floor_bits) }
  claim if result is some(steps) { steps.v1.abs() < 1 << cofactor_bits }

  (a, b) = run_round(Int(larger >> 64), Int(smaller >> 64), floor_bits - 64, meanwhile)
    else return single_step(larger, smaller, floor_bits)
  first = Steps { u0: a.u(), v0: a.v(), u1: b.u(), v1: b.v() }
  proof first_round_holds(first.exact(), larger, smaller, floor_bits)
  if a.value >> (62 - round_bits) != 0 { return first }

  // The first round used up the top of each high word, and the low words refill them.
  (larger_low, smaller_low) = (Int(u64.wrap(larger) >> 1), Int(u64.wrap(smaller) >> 1))
  (x, y) = (a.refilled(larger_low, smaller_low), b.refilled(larger_low, smaller_low))
  proof refill_is_near(a, x, larger, smaller)
  proof refill_is_near(b, y, larger, smaller)
  (c, d) = run_round(x, y, floor_bits - (64 - round_bits), meanwhile) else return first

  both = Steps {
    u0: c.u() * a.u() + c.v() * b.u(),
    v0: c.u() * a.v() + c.v() * b.v(),
    u1: d.u() * a.u() + d.v() * b.u(),
    v1: d.u() * a.v() + d.v() * b.v(),
  }

  prove both.exact() == first.exact().then(cofactors_of(c, d))
  proof second_round_holds(first.exact(), cofactors_of(c, d), larger, smaller, x, y, floor_bits)
  if both.v1.abs() < 1 << cofactor_bits { both } else { first }
}

// Takes one step from the whole windows, for a quotient that the high words couldn't decide.
fn single_step(larger: Window, smaller: Window, floor_bits: Int) -> Steps? {
  claim if result is some(steps) { steps.are_certain_for(larger, smaller, floor_bits) }
  claim if result is some(steps) { steps.v1.abs() < 1 << cofactor_bits }

  if floor_bits >= window_bits or not (0 < smaller < larger) { return none }

  quotient = larger / smaller
  if quotient >= 1 << cofactor_bits { return none }

  margin = (i128(1) << max(floor_bits, 0)) + 2 * window_doubt * (quotient + 1)
  remainder = larger - quotient * smaller
  if remainder <= margin or smaller - remainder <= margin { return none }
  Steps { u0: 0, v0: 1, u1: 1, v1: -Int(quotient) }
}

// Runs Euclid's algorithm on two words, and returns the last two remainders that are certain.
//
// Each word stands for a true value that's within 5/4 of it. The cofactors multiply that doubt, so
// a remainder is off by less than three times its `v`. The quotients are right if the true
// remainders are positive and in order. This is Jebelean's condition, with a wider margin.
inline fn run_round(
  larger: Int,
  smaller: Int,
  floor_bits: Int,
  meanwhile: fn(),
) -> (Remainder, Remainder)? {
  proved require larger < max_round_word
  claim if result is some((a, b)) {
    are_remainders(a, b, larger, smaller)
      and has_margin(cofactors_of(a, b), larger, smaller, 1 << max(floor_bits, 0), 3)
      and 0 <= smaller <= larger
      and floor_bits < 62
  }

  if floor_bits >= 62 or smaller < 0 or smaller > larger { return none }
  floor = 1 << max(floor_bits, 0)

  var (a, b) =
    as_euclids(likely_remainders(larger, smaller, max(floor, 1 << (62 - round_bits)), meanwhile))
  loop {
    invariant are_remainders(a, b, larger, smaller) and b.value >= 0

    (v0, v1) = (a.v().abs(), b.v().abs())
    if v0 == 0 { return none }
    if b.value >= floor + 3 * v1 and a.value - b.value >= floor + 3 * (v0 + v1) { return (a, b) }

    (a, b) = (remainder_before(a, b, proof_only((larger, smaller))), a)
  }
}

// Reduces two words until the larger is below `stop`, or a quotient is very large. The smaller may
// then be negative, as after any Leap.
inline fn likely_remainders(
  larger: Int,
  smaller: Int,
  stop: Int,
  meanwhile: fn(),
) -> (Remainder, Remainder) {
  proved require 0 <= smaller <= larger < max_round_word
  claim are_remainders(result.0, result.1, larger, smaller)

  require stop >= 1 << (62 - round_bits)

  var a = Remainder { value: larger, cofactors: 1 }
  var b = Remainder { value: smaller, cofactors: 1 << 32 }
  while a.value >= stop {
    invariant are_remainders(a, b, larger, smaller)

    index = ratio_index(a.value, b.value)
    leap = leaps[index]
    meanwhile()
    if leap.ab != 0 {
      proof leap_holds(cofactors_of(a, b), larger, smaller, leap, index)
      proof packed_steps(a, b, exact_leap(leap), larger, smaller)
      (a, b) = (combined(leap.aa, a, leap.ab, b), combined(leap.ba, a, leap.bb, b))
    } else {
      divisor = b.without_sign()
      if divisor.value < stop >> overshoot_bits { break }

      proof division_holds(
        cofactors_of(a, b),
        cofactors_of(a, divisor),
        larger,
        smaller,
        a.value / divisor.value,
      )
      proof packed_steps(a, divisor, one_step(a.value / divisor.value), larger, smaller)
      (a, b) = (divisor, combined(1, a, -(a.value / divisor.value), divisor))
    }
  }

  (a, b)
}

// Returns the index of the leap for b/a. The sum may not fit in an Int.
inline fn ratio_index(a: Int, b: Int) -> Int {
  proved require a >= 1 << (62 - round_bits), -a < 2 * b <= 2 * a
  claim result * (a / scale) <= a + b < (result + 1) * (a / scale)
  claim result >= scale / 2

  Int(u64(0).div_wide(u64.wrap(a +% b), u64(a >> ratio_bits)).0)
}

// If b is negative, the last quotient was one too large, and Euclid's remainders are a + b and -b.
// That can't be predicted, so a mask chooses and not a branch.
inline fn as_euclids(remainders: (Remainder, Remainder)) -> (Remainder, Remainder) {
  claim result.0.value == remainders.0.value + min(remainders.1.value, 0)
  claim result.1.value == remainders.1.value.abs()
  claim if is_packed(cofactors_of(remainders.0, remainders.1), remainders.1.value) {
    cofactors_of(result.0, result.1)
      == straightened(cofactors_of(remainders.0, remainders.1), remainders.1.value)
  }

  (a, b) = remainders
  mask = b.value >> 63
  (
    Remainder { value: a.value + (mask & b.value), cofactors: a.cofactors + (mask & b.cofactors) },
    b.without_sign(),
  )
}

// Undoes a step. Its quotient is in the cofactors, though near the start one of their two ratios
// may be too large.
fn remainder_before(a: Remainder, b: Remainder, words: ProofOnly<(Int, Int)>) -> Remainder {
  proved require are_remainders(a, b, words.0, words.1), b.value >= 0, a.halves().1 != 0
  claim are_remainders(result, a, words.0, words.1)

  by_v = b.v().abs() / a.v().abs()
  quotient = if a.u() == 0 { by_v } else { min(by_v, b.u().abs() / a.u().abs()) }
  spec steps = cofactors_of(a, b)
  prove quotient == steps.last_quotient()
  proof undoing_holds(steps, words.0, words.1)
  combined(quotient, a, 1, b)
}

// Returns x a + y b. The products may overflow, but the sum is another remainder, and fits.
inline fn combined(x: Int, a: Remainder, y: Int, b: Remainder) -> Remainder {
  spec u = x * a.halves().0 + y * b.halves().0
  spec v = x * a.halves().1 + y * b.halves().1
  proved require (x * a.value + y * b.value).abs() < 1 << 63, max(u.abs(), v.abs()) < 1 << 31
  claim result.value == x * a.value + y * b.value and result.halves() == (u, v)

  Remainder { value: x *% a.value +% y *% b.value, cofactors: x *% a.cofactors +% y *% b.cofactors }
}

inline fn Remainder.without_sign(self) -> Remainder {
  claim result.value == @value.abs()
  claim result.cofactors == if @value < 0 { -@cofactors } else { @cofactors }

  sign = @value >> 63
  Remainder { value: (@value ^ sign) - sign, cofactors: (@cofactors ^ sign) - sign }
}

// Returns this remainder of the whole windows, to `round_bits` more places. The arguments are the
// 63 bits that follow each high word. The 1 makes up for rounding both products down.
inline fn Remainder.refilled(self, larger_low: Int, smaller_low: Int) -> Int {
  proved require max(@halves().0.abs(), @halves().1.abs()) < 1 << 31
  proved require 0 <= larger_low, 0 <= smaller_low
  claim (
    result * (1 << 42) - (@value * (1 << 63) + @halves().0 * larger_low + @halves().1 * smaller_low)
  ).abs() <= 1 << 42

  from_larger = Int((i128(@u() << (round_bits + 1)) * larger_low) >> 64)
  from_smaller = Int((i128(@v() << (round_bits + 1)) * smaller_low) >> 64)
  (@value << round_bits) + (from_larger + from_smaller + 1)
}

inline fn Remainder.u(self) -> Int {
  claim result == @halves().0

  Int(i32.wrap(@cofactors))
}

inline fn Remainder.v(self) -> Int {
  claim result == @halves().1

  (@cofactors + (1 << 31)) >> 32
}

// The claims above are written in terms of these definitions, which are never compiled.

pub spec fn Steps.exact(self) -> Cofactors { Cofactors { u0: @u0, v0: @v0, u1: @u1, v1: @v1 } }

// Jebelean's condition on the leading parts of two numbers, with room for the floor.
// `certain_steps_hold` shows that it's enough.
pub spec fn Steps.are_certain_for(self, a: Int, b: Int, floor_bits: Int) -> Bool {
  has_margin(@exact(), a, b, 1 << max(floor_bits, 0), 2 * window_doubt)
}

// Whether the smaller number and the gap stay above a floor, by `doubt` times their cofactors.
pub spec fn has_margin(steps: Cofactors, a: Int, b: Int, floor: Int, doubt: Int) -> Bool {
  (larger, smaller) = (steps.larger_left(a, b), steps.smaller_left(a, b))
  steps.are_well_formed()
    and smaller >= floor + doubt * steps.v1.abs()
    and larger - smaller >= floor + doubt * (steps.v0.abs() + steps.v1.abs())
}

// Whether a window, in which 1 stands for `unit`, is near enough to a whole number.
pub spec fn is_window_of(window: Int, n: Int, unit: Int) -> Bool {
  (n - window * unit).abs() < window_doubt * unit
}

// Three lemmas state what's proved of the rule that a guessed step is applied only when it's
// certain to hold: this one, `window_is_near` in pair.stet, and `run_is_euclids` in run.stet.
// They're results in their own right, so no other proof cites them.
//
// Whatever else is in the whole numbers a and b, and however long they are, steps that are certain
// for their windows are the plain algorithm's own, and keep to the floor.
pub proof fn certain_steps_hold(
  steps: Steps,
  x: Int,
  y: Int,
  floor_bits: Int,
  a: Int,
  b: Int,
  unit: Int,
) {
  require steps.are_certain_for(x, y, floor_bits),
    is_window_of(x, a, unit),
    is_window_of(y, b, unit)

  spec (larger, smaller) = (steps.exact().larger_left(a, b), steps.exact().smaller_left(a, b))
  claim euclid_reaches(a, b, larger, smaller)
  claim min(smaller, larger - smaller) >= (1 << max(floor_bits, 0)) * unit

  margin_covers_tails(
    steps.exact(),
    x,
    y,
    1 << max(floor_bits, 0),
    2 * window_doubt,
    a,
    b,
    unit,
    window_doubt * unit,
  )
  cofactors.steps_are_euclids(steps.exact(), a, b)
}
