part of closest_short

spec fn ShortRun.exact(self) -> Convergents {
  Convergents { larger: @larger, smaller: @smaller, u0: @u0, v0: @v0, u1: @u1, v1: @v1 }
}

spec fn followed(run: Convergents, steps: Cofactors) -> Convergents {
  (u0, v0, u1, v1) = (steps.u0.abs(), steps.v0.abs(), steps.u1.abs(), steps.v1.abs())
  Convergents {
    larger: steps.larger_left(run.larger, run.smaller),
    smaller: steps.smaller_left(run.larger, run.smaller),
    u0: u0 * run.u0 + v0 * run.u1,
    v0: u0 * run.v0 + v0 * run.v1,
    u1: u1 * run.u0 + v1 * run.u1,
    v1: u1 * run.v0 + v1 * run.v1,
  }
}

// A window is a number times this, over the weight of d's top word.
spec fn window_scale(d: Nat) -> Int { 1 << (62 + (d.limbs.last() else 0).leading_zeros()) }

proof fn width_leaves_room(n: U128) {
  require 0 < n.value() < 1 << window_bits

  spec room = window_bits - n.bit_width()
  claim 0 <= room < window_bits and n.value() * (1 << room) < 1 << window_bits

  shift_of_sum(64, n.high.bit_width())
  mul_monotonic(n.value() + 1, 1 << n.bit_width(), 1 << room)
}

proof fn top_word_is_no_larger(n: Nat, d: Nat) {
  require n.value() <= d.value(), d.limbs.size > 0

  spec top = d.limbs.size - 1
  spec shift = d.limbs[top].leading_zeros()
  claim n.limbs.size <= d.limbs.size and shift < 64
  claim (n.limbs.get(top) else 0) * (1 << shift) < 1 << 64
    and d.limbs[top] * (1 << shift) >= 1 << 63

  if n.limbs.size > d.limbs.size {
    words.value_splits(n.limbs, d.limbs.size)
    words.value_splits(n.limbs[d.limbs.size..], n.limbs.size - 1 - d.limbs.size)
    big.value_upper_bound(d.limbs)
  } else {
    words.leading_words(n.limbs, top)
    words.leading_words(d.limbs, top)
    prove three_words(n.limbs, top) < three_words(d.limbs, top) + 1
    prove 1 << 63 <= d.limbs[top] * (1 << shift) < 1 << 64
  }
}

proof fn window_is_cut(found: Int, leading: Int, n: Int, shift: Int, unit: Int) {
  require 0 <= shift < 64, leading >= 0, unit > 0, found == leading / (1 << (66 - shift))
  require leading * unit <= n * (1 << 128) < (leading + 1) * unit
  claim found * unit <= n * (1 << (62 + shift)) < (found + 1) * unit

  spec dropped = 1 << (66 - shift)
  mul_monotonic(found * dropped, leading, unit)
  prove (found * unit) * dropped
    <= (n * (1 << (62 + shift))) * dropped
    < ((found + 1) * unit) * dropped
}

// Two windows that are rounded down on the same scale have a ratio within 1/whole of the true one.
proof fn estimate_is_near(x: Ratio, estimate: Ratio, scale: Int, unit: Int) {
  require 0 <= x.top < x.bottom, scale > 0, unit > 0, estimate.top >= 0, estimate.bottom > 0
  require estimate.top * unit <= x.top * scale < (estimate.top + 1) * unit
  require estimate.bottom * unit <= x.bottom * scale < (estimate.bottom + 1) * unit
  claim estimate.top <= estimate.bottom and miss(x, estimate) < x.bottom
}

proof fn guess_keeps_to_limit(
  run: Convergents,
  steps: Cofactors,
  x: Ratio,
  limit: Int,
  floor_bits: Int,
  shift: Int,
) {
  require run.lead_to(x, limit), x.bottom < 1 << window_bits, 1 <= limit < 1 << 62, shift >= 0
  require floor_bits == window_bits + 1 - u64(limit).bit_width()
  require guess.has_margin(
    steps,
    run.larger * (1 << shift),
    run.smaller * (1 << shift),
    1 << (floor_bits + shift),
    2 * guess.window_doubt,
  )

  spec later = followed(run, steps)
  claim later.lead_to(x, limit) and 0 < later.larger <= x.bottom

  spec floor = 1 << floor_bits
  shift_of_sum(floor_bits, shift)
  prove later.larger >= later.smaller >= floor

  cofactors.steps_lead_back(steps, run.larger, run.smaller)
  spec (p, q, r, s) = (steps.u0.abs(), steps.v0.abs(), steps.u1.abs(), steps.v1.abs())
  prove (p * s - q * r).abs() == 1
  prove later.u0 * later.v1 - later.v0 * later.u1
    == (p * s - q * r) * (run.u0 * run.v1 - run.v0 * run.u1)
  prove x.bottom == later.v1 * later.larger + later.v0 * later.smaller
  prove x.top == later.u1 * later.larger + later.u0 * later.smaller
  prove later.u0 >= 0 and later.v0 >= 0 and later.u1 >= 0 and later.v1 >= 1
  spec width = u64(limit).bit_width()
  words.width_bounds(u64(limit))
  mul_monotonic(1 << (width - 1), limit, floor)
  mul_monotonic(floor, later.larger, later.v1)
  mul_monotonic(floor, later.smaller, later.v0)
  mul_monotonic(1, later.v1, later.larger)
  prove (later.v0 + later.v1) * floor < limit * floor
}

proof fn step_keeps_to_limit(run: Convergents, x: Ratio, limit: Int, quotient: Int) {
  require run.lead_to(x, limit), run.smaller > 0, quotient == run.larger / run.smaller
  require run.v0 + quotient * run.v1 <= limit
  claim Convergents {
    larger: run.smaller,
    smaller: run.larger - quotient * run.smaller,
    u0: run.u1,
    v0: run.v1,
    u1: run.u0 + quotient * run.u1,
    v1: run.v0 + quotient * run.v1,
  }.lead_to(x, limit)
}

proof fn lead_decides(run: Convergents, x: Ratio, estimate: Ratio, limit: Int, count: Int) {
  require x.bottom > 0, miss(x, estimate) < x.bottom, estimate.bottom >= 1 << (window_bits - 1)
  require run.end_at(estimate, limit), limit < 1 << 62, count == (limit - run.v0) / run.v1

  spec (last, other) = (run.last(), run.other(count))
  spec lead = estimate.bottom - 2 * run.smaller * other.bottom

  require lead.abs() > 2 * last.bottom * other.bottom

  claim is_closest(x, if lead > 0 { last } else { other }, limit)
  claim count >= 0 and last.bottom > 0 and other.bottom > 0

  neighbors.neighbors_surround(run, estimate, limit, count)
  if lead > 0 {
    neighbors.clear_winner_is_closest(x, estimate, last, other, limit)
  } else {
    neighbors.clear_winner_is_closest(x, estimate, other, last, limit)
  }
}

proof fn wrapped_sum_is_exact(left: i128, right: i128, x: Int, y: Int) {
  require (left - x) % (1 << 128) == 0, (right - y) % (1 << 128) == 0, 0 <= x + y < 1 << window_bits
  claim left +% right == x + y

  spec wraps = (left - x) / (1 << 128) + (right - y) / (1 << 128)
  prove -1 <= wraps <= 0
}
