part of guess

// If a and b are within `tail` of x and y units, that uses up at most 2 tail / unit of the doubt.
proof fn margin_covers_tails(
  steps: Cofactors,
  x: Int,
  y: Int,
  floor: Int,
  doubt: Int,
  a: Int,
  b: Int,
  unit: Int,
  tail: Int,
) {
  require has_margin(steps, x, y, floor, doubt), unit > 0
  require (a - x * unit).abs() <= tail, (b - y * unit).abs() <= tail
  claim has_margin(steps, a, b, floor * unit, doubt * unit - 2 * tail)

  row_covers_tails(steps.u1, steps.v1, steps.v1.abs(), x, y, floor, doubt, a, b, unit, tail)
  row_covers_tails(
    steps.u0 - steps.u1,
    steps.v0 - steps.v1,
    steps.v0.abs() + steps.v1.abs(),
    x,
    y,
    floor,
    doubt,
    a,
    b,
    unit,
    tail,
  )
}

proof fn row_covers_tails(
  u: Int,
  v: Int,
  size: Int,
  x: Int,
  y: Int,
  floor: Int,
  doubt: Int,
  a: Int,
  b: Int,
  unit: Int,
  tail: Int,
) {
  require u.abs() <= size, v.abs() <= size, u * x + v * y >= floor + doubt * size, unit > 0
  require (a - x * unit).abs() <= tail, (b - y * unit).abs() <= tail
  claim u * a + v * b >= floor * unit + (doubt * unit - 2 * tail) * size

  cofactors.product_is_within(u, a - x * unit, size, tail)
}

// The two cofactors that share a word.
spec fn Remainder.halves(self) -> (Int, Int) {
  opaque

  claim @cofactors == result.1 * (1 << 32) + result.0 and -(1 << 31) <= result.0 < 1 << 31

  v = (@cofactors + (1 << 31)) >> 32
  (@cofactors - v * (1 << 32), v)
}

spec fn cofactors_of(a: Remainder, b: Remainder) -> Cofactors {
  Cofactors { u0: a.halves().0, v0: a.halves().1, u1: b.halves().0, v1: b.halves().1 }
}

spec fn exact_leap(leap: Leap) -> Cofactors {
  Cofactors { u0: leap.aa, v0: leap.ab, u1: leap.ba, v1: leap.bb }
}

// The cofactors of Euclid's own remainders, as `as_euclids` finds them.
spec fn straightened(steps: Cofactors, smaller: Int) -> Cofactors {
  if smaller >= 0 { return steps }
  Cofactors { u0: steps.u0 + steps.u1, v0: steps.v0 + steps.v1, u1: -steps.u1, v1: -steps.v1 }
}

spec fn fits_halves(steps: Cofactors) -> Bool {
  max(max(steps.u0.abs(), steps.v0.abs()), max(steps.u1.abs(), steps.v1.abs())) < 1 << 31
}

spec fn is_packed(steps: Cofactors, smaller: Int) -> Bool {
  fits_halves(steps) and fits_halves(straightened(steps, smaller))
}

// Whether these are Euclid's steps on the words x and y, except that the last quotient may be one
// too large.
spec fn are_likely(steps: Cofactors, x: Int, y: Int) -> Bool {
  (a, b) = (steps.larger_left(x, y), steps.smaller_left(x, y))
  0 <= y <= x < max_round_word
    and b <= a <= x
    and (b >= 0 or -a < 2 * b)
    and straightened(steps, b).are_valid()
    and is_packed(steps, b)
}

spec fn are_remainders(a: Remainder, b: Remainder, x: Int, y: Int) -> Bool {
  steps = cofactors_of(a, b)
  are_likely(steps, x, y)
    and a.value == steps.larger_left(x, y)
    and b.value == steps.smaller_left(x, y)
}

// Applying steps to two remainders is applying them to their values, and to their cofactors.
proof fn packed_steps(a: Remainder, b: Remainder, next: Cofactors, x: Int, y: Int) {
  spec steps = cofactors_of(a, b)

  require a.value == steps.larger_left(x, y), b.value == steps.smaller_left(x, y)

  claim steps.then(next).larger_left(x, y) == next.u0 * a.value + next.v0 * b.value
  claim steps.then(next).smaller_left(x, y) == next.u1 * a.value + next.v1 * b.value
}

// Well-formed steps that stop soon enough have cofactors that fit.
proof fn steps_are_likely(steps: Cofactors, x: Int, y: Int) {
  spec (a, b) = (steps.larger_left(x, y), steps.smaller_left(x, y))

  require steps.are_well_formed(), 0 <= y <= x < max_round_word, -a < 2 * b <= 2 * a, a >= 7 << 30

  claim are_likely(steps, x, y)

  spec (q, s) = (steps.v0.abs(), steps.v1.abs())
  cofactors.steps_lead_back(steps, x, y)
  if b >= 0 {
    mul_monotonic(7 << 30, a, s)
  } else {
    overshoot_is_straightened(steps, x, y)
    mul_monotonic(1, s - q, -b)
    mul_monotonic(1, s, a + b)
    mul_monotonic(7 << 29, a + b, s)
  }
}

proof fn overshoot_is_straightened(steps: Cofactors, x: Int, y: Int) {
  require steps.are_well_formed(), 0 <= y <= x, steps.smaller_left(x, y) < 0
  claim straightened(steps, -1).are_well_formed() and steps.v0.abs() < steps.v1.abs()
}

// A test that holds strictly at both ends of an index's ratios holds for all the words that have
// that index, with room to spare.
proof fn holds_between(u: Int, v: Int, least: Int, a: Int, b: Int, index: Int) {
  spec unit = a / scale

  require a >= 1 << 41, index * unit <= a + b < (index + 1) * unit, max(u.abs(), v.abs()) <= 384
  require u * scale + v * (index - scale) >= least, u * scale + v * (index + 1 - scale) >= least

  claim u * a + v * b >= least * unit - 768 * scale

  spec past = a + b - index * unit
  spec (low, high) = (u * scale + v * (index - scale), u * scale + v * (index + 1 - scale))
  prove u * a + v * b == low * (unit - past) + high * past + (u - v) * (a % scale)
}

proof fn leap_holds(steps: Cofactors, x: Int, y: Int, leap: Leap, index: Int) {
  spec (a, b) = (steps.larger_left(x, y), steps.smaller_left(x, y))

  require are_likely(steps, x, y), a >= 1 << 41, 0 <= index <= 1 << 56, leap.fits(index - scale)
  require index * (a / scale) <= a + b < (index + 1) * (a / scale)

  claim are_likely(steps.then(exact_leap(leap)), x, y)

  spec next = exact_leap(leap)
  holds_between(next.u0, next.v0, 8, a, b, index)
  holds_between(next.u0 - next.u1, next.v0 - next.v1, 1, a, b, index)
  holds_between(next.u0 + 2 * next.u1, next.v0 + 2 * next.v1, 1, a, b, index)
  cofactors.steps_follow(steps, next, x, y)
  if index > scale {
    mul_monotonic(scale + 1, index, a / scale)
    cofactors.steps_stay_valid(steps, next)
  } else {
    mul_monotonic(index + 1, scale - 1, a / scale)
    spec from_straight = Cofactors { ..next, v0: next.u0 - next.v0, v1: next.u1 - next.v1 }
    cofactors.steps_stay_valid(straightened(steps, -1), from_straight)
  }

  steps_are_likely(steps.then(next), x, y)
}

// `unsigned` is `steps`, with the second row negated if its remainder is negative.
proof fn division_holds(steps: Cofactors, unsigned: Cofactors, x: Int, y: Int, quotient: Int) {
  spec (a, b) = (steps.larger_left(x, y), steps.smaller_left(x, y))

  require are_likely(steps, x, y), b.abs() >= 1 << 34, quotient == a / b.abs()
  require unsigned
    == if b < 0 { Cofactors { ..steps, u1: -steps.u1, v1: -steps.v1 } } else { steps }

  claim are_likely(unsigned.then(one_step(quotient)), x, y)

  cofactors.steps_follow(unsigned, one_step(quotient), x, y)
  if b < 0 {
    cofactors.steps_stay_valid(straightened(steps, -1), one_step(quotient - 1))
    prove straightened(steps, -1).then(one_step(quotient - 1)) == unsigned.then(one_step(quotient))
  } else {
    cofactors.steps_stay_valid(steps, one_step(quotient))
  }

  steps_are_likely(unsigned.then(one_step(quotient)), x, y)
}

proof fn undoing_holds(steps: Cofactors, x: Int, y: Int) {
  require are_likely(steps, x, y), steps.smaller_left(x, y) >= 0, steps.v0 != 0

  spec before = steps.undone()
  claim are_likely(before, x, y) and before.smaller_left(x, y) == steps.larger_left(x, y)
  claim before.larger_left(x, y)
    == steps.last_quotient() * steps.larger_left(x, y) + steps.smaller_left(x, y)

  cofactors.step_is_undone(steps, x, y)
  cofactors.steps_lead_back(before, x, y)
  mul_monotonic(1, before.v1.abs(), before.larger_left(x, y))
}

proof fn floor_is_scaled(floor_bits: Int, cut: Int) {
  require cut >= 0
  claim (1 << max(floor_bits - cut, 0)) * (1 << cut) >= 1 << max(floor_bits, 0)
}

proof fn first_round_holds(steps: Cofactors, a: Int, b: Int, floor_bits: Int) {
  require has_margin(steps, a >> 64, b >> 64, 1 << max(floor_bits - 64, 0), 3)
  claim has_margin(steps, a, b, 1 << max(floor_bits, 0), 2 * window_doubt)

  margin_covers_tails(
    steps,
    a >> 64,
    b >> 64,
    1 << max(floor_bits - 64, 0),
    3,
    a,
    b,
    1 << 64,
    1 << 64,
  )
  floor_is_scaled(floor_bits, 64)
}

// A refilled word is within 5/4 of its remainder of the whole windows.
proof fn refill_is_near(remainder: Remainder, refilled: Int, a: Int, b: Int) {
  spec (u, v) = (remainder.halves().0, remainder.halves().1)

  require a >= 0,
    b >= 0,
    max(u.abs(), v.abs()) < 1 << 31,
    remainder.value == u * (a >> 64) + v * (b >> 64)
  require (
    refilled * (1 << 42)
      - (remainder.value * (1 << 63) + u * (a % (1 << 64) / 2) + v * (b % (1 << 64) / 2))
  ).abs() <= 1 << 42

  claim (u * a + v * b - refilled * (1 << 43)).abs() <= 5 << 41
  claim refilled < remainder.value * (1 << 21) + (1 << 54)

  spec (a_low, b_low) = (a % (1 << 64) / 2, b % (1 << 64) / 2)
  big.multiply_both_sides(u, a, (a >> 64) * (1 << 64) + 2 * a_low + a % 2)
  big.multiply_both_sides(v, b, (b >> 64) * (1 << 64) + 2 * b_low + b % 2)
}

proof fn second_round_holds(
  first: Cofactors,
  second: Cofactors,
  a: Int,
  b: Int,
  x: Int,
  y: Int,
  floor_bits: Int,
) {
  require first.are_well_formed(), first.v1.abs() < 1 << 31
  require has_margin(second, x, y, 1 << max(floor_bits - 43, 0), 3)
  require (first.larger_left(a, b) - x * (1 << 43)).abs() <= 5 << 41
  require (first.smaller_left(a, b) - y * (1 << 43)).abs() <= 5 << 41

  spec both = first.then(second)
  claim has_margin(both, a, b, 1 << max(floor_bits, 0), 2 * window_doubt)

  margin_covers_tails(
    second,
    x,
    y,
    1 << max(floor_bits - 43, 0),
    3,
    first.larger_left(a, b),
    first.smaller_left(a, b),
    1 << 43,
    5 << 41,
  )
  floor_is_scaled(floor_bits, 43)
  cofactors.steps_follow(first, second, a, b)
  cofactors.steps_stay_valid(first, second)
  cofactors.product_is_within(second.u1, first.v0, second.v1.abs(), 1 << 31)
  cofactors.product_is_within(second.v1, first.v1, second.v1.abs(), 1 << 31)
}
