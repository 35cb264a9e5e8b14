// Finds the closest fraction for a limit of one word, in registers. It's the method of
// closest.stet, run on the leading bits alone, and its answer is used only if the other bits can't
// change it.
import big { Nat }
import u128 { U128 }
import ./euclid/guess { Window, certain_steps, window_bits }

// Fractions within such a limit are over 2^-124 apart, which is twice a window's rounding error.
pub type ShortLimit = Int where 1 <= it < 1 << 62

// A guess isn't worth making for fewer bits than this.
const min_guessed_bits = 12

// The same as a Run.
data ShortRun { larger: Window, smaller: Window, u0: Int, v0: Int, u1: Int, v1: Int }

// Returns the numerator and denominator of the closest fraction to n/d, which has to be below 1.
// Returns none if n/d is too near the middle of two fractions to tell.
pub simd fn closest_short(n: Nat, d: Nat, limit: ShortLimit) -> (Int, Int)? {
  require n.compare(d) < 0

  whole = window(d, d)
  run = last_convergent(window(n, d), whole, limit)
  count = (limit - run.v0) / run.v1
  other_denominator = run.v0 + count * run.v1

  // The ratio of the windows is less than 1/whole from n/d. It's lead / (2 whole) from the middle
  // of the two neighbors, over the product of their denominators.
  lead = whole - 2 * run.smaller * other_denominator
  if lead.abs() <= 2 * i128(run.v1) * other_denominator { return none }

  if lead > 0 { (run.u1, run.v1) } else { (run.u0 + count * run.u1, other_denominator) }
}

// Runs Euclid's algorithm until it ends, or one more step would take v1 over the limit.
inline fn last_convergent(n: Window, d: Window, limit: ShortLimit) -> ShortRun {
  var run = ShortRun { larger: d, smaller: n, u0: 1, v0: 0, u1: 0, v1: 1 }

  // d is v1 larger + v0 smaller, so v1 can't pass the limit while the remainders are above this.
  floor_bits = window_bits + 1 - u64(limit).bit_width()
  loop {
    shift = window_bits - u128.wrap(run.larger).bit_width()
    if floor_bits + shift + min_guessed_bits > window_bits { break }

    steps = certain_steps(run.larger <<% shift, run.smaller <<% shift, floor_bits + shift, () => {})
      else break
    (u0, v0, u1, v1) = (steps.u0.abs(), steps.v0.abs(), steps.u1.abs(), steps.v1.abs())

    // These products may overflow, but their sums are remainders.
    run = ShortRun {
      larger: run.larger *% steps.u0 +% run.smaller *% steps.v0,
      smaller: run.larger *% steps.u1 +% run.smaller *% steps.v1,
      u0: u0 * run.u0 + v0 * run.u1,
      v0: u0 * run.v0 + v0 * run.v1,
      u1: u1 * run.u0 + v1 * run.u1,
      v1: u1 * run.v0 + v1 * run.v1,
    }
  }

  while run.smaller != 0 {
    quotient = run.larger / run.smaller
    if quotient * run.v1 + run.v0 > limit { break }

    run = ShortRun {
      larger: run.smaller,
      smaller: run.larger - quotient * run.smaller,
      u0: run.u1,
      v0: run.v1,
      u1: run.u0 + Int(quotient) * run.u1,
      v1: run.v0 + Int(quotient) * run.v1,
    }
  }

  run
}

// The bits of n that line up with the leading bits of d, with zeros after the end of a short
// number.
inline fn window(n: Nat, d: Nat) -> Window {
  require not d.is_zero()

  top = d.limbs.size - 1
  shift = d.limbs[top].leading_zeros()
  (high, middle, low) =
    (n.limbs.get(top) else 0, n.limbs.get(top - 1) else 0, n.limbs.get(top - 2) else 0)
  U128 {
    high: (high <<% shift) | ((middle >> 1) >> (63 - shift)),
    low: (middle <<% shift) | ((low >> 1) >> (63 - shift)),
  }.shr(128 - window_bits).wrap_to_i128()
}
