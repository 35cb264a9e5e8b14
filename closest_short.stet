// Finds the closest fraction for a limit of one word, in registers. It's the method of
// closest.stet, run on the leading bits alone, and its answer is used only if the other bits can't
// change it.
part proofs/closest_short

import big { Nat }
import u128 { U128 }
import ./arithmetic/words { three_words, weight }
import ./euclid/cofactors { Cofactors }
import ./euclid/guess { Steps, Window, certain_steps, window_bits }
import ./neighbors { Convergents, is_closest, miss }
import ./ratio { Ratio, ratio_of }

// Fractions within such a limit are over 2^-124 apart, which is twice a window's rounding error.
pub type ShortLimit = Int where 1 <= it < 1 << 62

// A guess isn't worth making for fewer bits than this.
const min_guessed_bits = 12

// The same as a Run.
data ShortRun { larger: Window, smaller: Window, u0: Int, v0: Int, u1: Int, v1: Int }

// Returns the numerator and denominator of the closest fraction to n/d, which has to be below 1.
// Returns none if n/d is too near the middle of two fractions to tell.
pub simd fn closest_short(n: Nat, d: Nat, limit: ShortLimit) -> (Int, Int)? {
  spec x = ratio_of(n, d)
  claim if result is some((top, bottom)) {
    is_closest(x, Ratio { top, bottom }, limit) and bottom > 0
  }

  require n.compare(d) < 0

  (part, whole) = (window(n, d), window(d, d))
  spec estimate = Ratio { top: part, bottom: whole }

  // The windows are rounded down on one scale, so their ratio is near enough to stand for n/d.
  proof estimate_is_near(x, estimate, window_scale(d), weight(d.limbs.size - 1))
  run = last_convergent(part, whole, limit)
  count = (limit - run.v0) / run.v1
  other_denominator = run.v0 + count * run.v1

  // The ratio of the windows is less than 1/whole from n/d. It's lead / (2 whole) from the middle
  // of the two neighbors, over the product of their denominators.
  lead = whole - 2 * run.smaller * other_denominator
  if lead.abs() <= 2 * i128(run.v1) * other_denominator { return none }

  prove run.exact().other(count).bottom == other_denominator
  proof lead_decides(run.exact(), x, estimate, limit, count)
  if lead > 0 { (run.u1, run.v1) } else { (run.u0 + count * run.u1, other_denominator) }
}

// Runs Euclid's algorithm until it ends, or one more step would take v1 over the limit.
inline fn last_convergent(n: Window, d: Window, limit: ShortLimit) -> ShortRun {
  spec x = Ratio { top: n, bottom: d }
  proved require 0 <= n <= d, 0 < d < 1 << window_bits
  claim result.exact().end_at(x, limit)

  var run = ShortRun { larger: d, smaller: n, u0: 1, v0: 0, u1: 0, v1: 1 }

  // d is v1 larger + v0 smaller, so v1 can't pass the limit while the remainders are above this.
  floor_bits = window_bits + 1 - u64(limit).bit_width()
  loop {
    invariant run.exact().lead_to(x, limit) and 0 < run.larger <= d

    shift = room_above(run.larger)
    if floor_bits + shift + min_guessed_bits > window_bits { break }

    steps = certain_steps(
      shifted(run.larger, shift),
      shifted(run.smaller, shift),
      floor_bits + shift,
      () => {},
    ) else break
    proof guess_keeps_to_limit(run.exact(), steps.exact(), x, limit, floor_bits, shift)
    run = run.after(steps)
  }

  while run.smaller != 0 {
    quotient = run.larger / run.smaller
    if quotient * run.v1 + run.v0 > limit { break }

    proof step_keeps_to_limit(run.exact(), x, limit, quotient)
    run = ShortRun {
      larger: run.smaller,
      smaller: run.larger - quotient * run.smaller,
      u0: run.u1,
      v0: run.v1,
      u1: run.u0 + Int(quotient) * run.u1,
      v1: run.v0 + Int(quotient) * run.v1,
    }
  }

  run
}

// How far a number can be shifted up within a window.
inline fn room_above(n: Window) -> Int {
  proved require 0 < n < 1 << window_bits
  claim 0 <= result < window_bits and n * (1 << result) < 1 << window_bits

  proof width_leaves_room(u128.wrap(n))
  window_bits - u128.wrap(n).bit_width()
}

inline fn shifted(n: Window, shift: Int) -> Window {
  proved require n >= 0, 0 <= shift < window_bits, n * (1 << shift) < 1 << window_bits
  claim result == n * (1 << shift)

  n <<% shift
}

inline fn ShortRun.after(self, steps: Steps) -> ShortRun {
  spec later = followed(@exact(), steps.exact())
  proved require 0 <= later.smaller <= later.larger < 1 << window_bits
  claim result.exact() == later

  (u0, v0, u1, v1) = (steps.u0.abs(), steps.v0.abs(), steps.u1.abs(), steps.v1.abs())

  ShortRun {
    larger: combined(@larger, steps.u0, @smaller, steps.v0),
    smaller: combined(@larger, steps.u1, @smaller, steps.v1),
    u0: u0 * @u0 + v0 * @u1,
    v0: u0 * @v0 + v0 * @v1,
    u1: u1 * @u0 + v1 * @u1,
    v1: u1 * @v0 + v1 * @v1,
  }
}

// Returns a u + b v. The products may overflow, but their sum is a remainder.
inline fn combined(a: i128, u: Int, b: i128, v: Int) -> Window {
  proved require 0 <= a * u + b * v < 1 << window_bits
  claim result == a * u + b * v

  (left, right) = (a *% u, b *% v)
  proof wrapped_sum_is_exact(left, right, a * u, b * v)
  left +% right
}

// The bits of n that line up with the leading bits of d, with zeros after the end of a short
// number.
inline fn window(n: Nat, d: Nat) -> Window {
  spec unit = weight(d.limbs.size - 1)
  proved require n.value() <= d.value()
  claim result * unit <= n.value() * window_scale(d) < (result + 1) * unit
  claim 0 <= result < 1 << window_bits and (n != d or result >= 1 << (window_bits - 1))

  require not d.is_zero()

  top = d.limbs.size - 1
  shift = d.limbs[top].leading_zeros()
  (high, middle, low) =
    (n.limbs.get(top) else 0, n.limbs.get(top - 1) else 0, n.limbs.get(top - 2) else 0)
  proof top_word_is_no_larger(n, d)
  found = shifted_words(high, middle, low, shift)
  proof words.leading_words(n.limbs, top)
  proof window_is_cut(found, three_words(n.limbs, top), n.value(), shift, unit)
  found
}

inline fn shifted_words(high: u64, middle: u64, low: u64, shift: Int) -> Window {
  proved require 0 <= shift < 64, high * (1 << shift) < 1 << 64
  claim result == (high * (1 << 128) + middle * (1 << 64) + low) / (1 << (66 - shift))

  claim 0 <= result < 1 << window_bits and result >= high * (1 << shift) * (1 << 62)

  U128 {
    high: (high <<% shift) | ((middle >> 1) >> (63 - shift)),
    low: (middle <<% shift) | ((low >> 1) >> (63 - shift)),
  }.shr(128 - window_bits).wrap_to_i128()
}
