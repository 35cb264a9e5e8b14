// Why nothing within a limit is closer than the nearer of two neighbors in the Farey sequence. None
// of this is compiled.
import ./euclid/divisors
import ./ratio { Ratio }

// How far a fraction is from x, times both of their denominators.
pub spec fn miss(x: Ratio, near: Ratio) -> Int { (x.top * near.bottom - near.top * x.bottom).abs() }

// Whether `found` is closer to x than the other is. In a tie, it has the smaller denominator, or
// else is no larger.
pub spec fn beats(x: Ratio, found: Ratio, other: Ratio) -> Bool {
  (miss(x, found) * other.bottom, found.bottom, found.top)
    <= (miss(x, other) * found.bottom, other.bottom, other.top)
}

pub spec fn is_closest(x: Ratio, found: Ratio, limit: Int) -> Bool {
  opaque

  0 < found.bottom <= limit and found.top >= 0 and found.is_reduced() and every other: Ratio {
    if 0 < other.bottom <= limit { beats(x, found, other) }
  }
}

// 1 if the rival is the next fraction above, and -1 if it's the next below.
pub spec fn side_of(found: Ratio, rival: Ratio) -> Int {
  rival.top * found.bottom - found.top * rival.bottom
}

// The same as `miss`, but negative if x isn't on the rival's side.
pub spec fn toward(x: Ratio, found: Ratio, rival: Ratio) -> Int {
  side_of(found, rival) * (x.top * found.bottom - found.top * x.bottom)
}

// Whether any fraction between the two is over the limit.
pub spec fn are_neighbors(found: Ratio, rival: Ratio, limit: Int) -> Bool {
  side_of(found, rival).abs() == 1
    and found.top >= 0
    and 0 < found.bottom <= limit < found.bottom + rival.bottom
}

// Whether x is short of the middle of the two, and of the middle with anything on the other side.
spec fn wins(x: Ratio, found: Ratio, rival: Ratio, limit: Int) -> Bool {
  past = toward(x, found, rival)
  x.bottom > 0
    and are_neighbors(found, rival, limit)
    and (2 * past * rival.bottom, found.bottom, found.top) <= (x.bottom, rival.bottom, rival.top)
    and -2 * past * limit < x.bottom
}

pub proof fn winner_is_closest(x: Ratio, found: Ratio, rival: Ratio, limit: Int) {
  require wins(x, found, rival, limit)
  claim is_closest(x, found, limit)

  spec side = side_of(found, rival)
  divisors.coprime_by(found.top, found.bottom, -side * rival.bottom, side * rival.top)
  prove every other: Ratio {
    if 0 < other.bottom <= limit { beats(x, found, other) }
  } by {
    winner_beats(x, found, rival, other, limit)
  }
}

// Any other fraction has i times the parts of one neighbor and j times those of the other. Within
// the limit, those can't both be positive.
proof fn winner_beats(x: Ratio, found: Ratio, rival: Ratio, other: Ratio, limit: Int) {
  require wins(x, found, rival, limit), 0 < other.bottom <= limit
  claim beats(x, found, other)

  spec (q, s, b, d) = (found.bottom, rival.bottom, other.bottom, x.bottom)
  spec (side, past) = (side_of(found, rival), toward(x, found, rival))
  spec (i, j) = (side * side_of(other, rival), side * side_of(found, other))
  prove b == i * q + j * s and other.top == i * found.top + j * rival.top
  prove b * past - j * d == side * ((x.top * b - other.top * d) * q)
  prove miss(x, found) == past.abs()
  prove miss(x, other) * q == (b * past - j * d).abs()

  if j == 0 {
    mul_monotonic(1, i, q)
    mul_monotonic(1, i, found.top)
  } else if j > 0 {
    // The other fraction is at or beyond the rival, since one between them is over the limit.
    prove i <= 0
    mul_monotonic(i, 0, q)
    if past > 0 {
      prove j * d - 2 * past * b == j * (d - 2 * past * s) + 2 * past * (-i * q)
      mul_monotonic(1, j, d - 2 * past * s)
      if j * d == 2 * past * b {
        prove i == 0 and d == 2 * past * s
        prove b == j * s and (b > s or j == 1)
      }
    }
  }
}

// Where Euclid's algorithm has got to on a fraction's denominator and numerator, as in a Run.
pub spec data Convergents { larger: Int, smaller: Int, u0: Int, v0: Int, u1: Int, v1: Int }

pub spec fn Convergents.lead_to(self, x: Ratio, limit: Int) -> Bool {
  x.bottom == @v1 * @larger + @v0 * @smaller
    and x.top == @u1 * @larger + @u0 * @smaller
    and (@u0 * @v1 - @v0 * @u1).abs() == 1
    and 0 <= @smaller <= @larger
    and @u0 >= 0
    and @u1 >= 0
    and 0 <= @v0 <= limit
    and 1 <= @v1 <= limit
}

pub spec fn Convergents.end_at(self, x: Ratio, limit: Int) -> Bool {
  @lead_to(x, limit) and (@smaller == 0 or @v0 + @larger / @smaller * @v1 > limit)
}

pub spec fn Convergents.last(self) -> Ratio { Ratio { top: @u1, bottom: @v1 } }

// The convergent before, with this many times the last one's parts added.
pub spec fn Convergents.other(self, count: Int) -> Ratio {
  Ratio { top: @u0 + count * @u1, bottom: @v0 + count * @v1 }
}

// The last convergent within the limit has a neighbor on the other side of x.
pub proof fn neighbors_surround(run: Convergents, x: Ratio, limit: Int, count: Int) {
  require run.end_at(x, limit), count == (limit - run.v0) / run.v1

  spec (last, other, rest) = (run.last(), run.other(count), run.larger - count * run.smaller)
  claim are_neighbors(last, other, limit) and are_neighbors(other, last, limit)
  claim toward(x, last, other) == run.smaller and toward(x, other, last) == rest
  claim count >= 0 and rest >= 0 and x.bottom == last.bottom * rest + other.bottom * run.smaller
}

// With the whole remainders, the nearer neighbor is the one whose remainder over its denominator is
// the less. A tie goes to the last convergent.
pub proof fn nearer_is_closest(run: Convergents, x: Ratio, limit: Int, count: Int) {
  require run.end_at(x, limit), count == (limit - run.v0) / run.v1
  require run.smaller < run.larger, run.v0 <= run.v1

  spec (last, other, rest) = (run.last(), run.other(count), run.larger - count * run.smaller)
  claim is_closest(
    x,
    if run.smaller * other.bottom <= rest * last.bottom { last } else { other },
    limit,
  )
  claim rest >= 0

  neighbors_surround(run, x, limit, count)
  mul_monotonic(1, run.v1, run.larger)
  mul_nonnegative(run.v0, run.smaller)
  if run.smaller * other.bottom <= rest * last.bottom {
    winner_is_closest(x, last, other, limit)
  } else {
    winner_is_closest(x, other, last, limit)
  }
}

// If a neighbor wins by enough for an estimate of x, it wins for x too.
pub proof fn clear_winner_is_closest(
  x: Ratio,
  estimate: Ratio,
  found: Ratio,
  rival: Ratio,
  limit: Int,
) {
  require x.bottom > 0, miss(x, estimate) < x.bottom, 2 * limit * limit <= estimate.bottom
  require are_neighbors(found, rival, limit), toward(estimate, found, rival) >= 0
  require 2 * (toward(estimate, found, rival) + found.bottom) * rival.bottom <= estimate.bottom
  claim is_closest(x, found, limit)

  spec (q, s, d, whole) = (found.bottom, rival.bottom, x.bottom, estimate.bottom)
  spec (past, estimated) = (toward(x, found, rival), toward(estimate, found, rival))
  spec error = side_of(found, rival) * (x.top * whole - estimate.top * d)
  prove -d < error < d
  mul_monotonic(past * whole + 1, (estimated + q) * d, 2 * s)
  mul_monotonic(1 - past * whole, q * d, 2 * limit)
  mul_monotonic(2 * limit * q, whole, d)
  winner_is_closest(x, found, rival, limit)
}

// Adding a whole number to x adds it to the closest fraction.
pub proof fn whole_part_is_added(x: Ratio, found: Ratio, limit: Int, whole: Int) {
  require is_closest(x, found, limit), whole >= 0
  claim is_closest(x.plus_whole(whole), found.plus_whole(whole), limit)

  prove every other: Ratio {
    if 0 < other.bottom <= limit { beats(x.plus_whole(whole), found.plus_whole(whole), other) }
  } by {
    closest_beats(x, found, other.plus_whole(-whole), limit)
  }
}

pub proof fn closest_beats(x: Ratio, found: Ratio, other: Ratio, limit: Int) {
  require is_closest(x, found, limit)
  claim if 0 < other.bottom <= limit { beats(x, found, other) }
  claim found.top >= 0 and 0 < found.bottom <= limit and found.is_reduced()
}
