part of run

pub proof fn run_leads_from_start(run: Run) {
  require run.is_valid()

  spec (a, b) = (run.start().0, run.start().1)
  claim run.larger.value() == run.cofactors().larger_left(a, b)
  claim run.smaller.value() == run.cofactors().smaller_left(a, b)

  spec (u0, v0, u1, v1) = (run.u0.value(), run.v0.value(), run.u1.value(), run.v1.value())
  prove u0 * v1 - v0 * u1 == if run.is_odd { -1 } else { 1 }
}

proof fn run_is_extended(before: Run, next: Cofactors, after: Run) {
  spec (c, d) = (before.larger.value(), before.smaller.value())

  require before.is_valid(),
    next.are_well_formed(),
    after.cofactors() == before.cofactors().then(next)
  require after.larger.value() == next.larger_left(c, d),
    after.smaller.value() == next.smaller_left(c, d)
  require after.smaller.value() <= after.larger.value()

  claim after.is_valid() and after.start() == before.start()

  spec (a, b) = before.start()
  run_leads_from_start(before)
  cofactors.steps_stay_valid(before.cofactors(), next)
  cofactors.steps_follow(before.cofactors(), next, a, b)
  cofactors.steps_lead_back(after.cofactors(), a, b)
  prove after.cofactors().u0.abs() == after.u0.value()
    and after.cofactors().v0.abs() == after.v0.value()
  prove after.cofactors().u1.abs() == after.u1.value()
    and after.cofactors().v1.abs() == after.v1.value()
}

proof fn long_is_above(n: Int, floor_bits: Int) {
  require floor_bits >= 0, big.bit_size(n) > floor_bits
  claim n >= power(2, floor_bits)
}

proof fn quotients_keep_order(a: Int, b: Int, unit: Int) {
  require 0 <= b <= a, unit > 0
  claim b / unit <= a / unit
}

// Steps that take the leading bits of a and b at most halfway down hold for the whole numbers,
// whatever the bits below the cut are. They lower the floor by at most one bit.
proof fn leading_steps_hold(run: Run, a: Int, b: Int, cut: Int, leading_bits: Int) {
  spec unit = power(2, cut)

  require 0 <= b <= a, cut >= 0, leading_bits >= 0, big.bit_size(a) == cut + leading_bits
  require run.is_valid(), run.start() == (a / unit, b / unit)
  require is_above(run.larger.value(), run.smaller.value(), leading_bits / 2 + 1)

  spec steps = run.cofactors()
  spec (larger, smaller) = (steps.larger_left(a, b), steps.smaller_left(a, b))
  claim is_above(larger, smaller, cut + leading_bits / 2)
  claim larger == run.larger.value() * unit + steps.larger_left(a % unit, b % unit)
  claim smaller == run.smaller.value() * unit + steps.smaller_left(a % unit, b % unit)

  spec half = power(2, leading_bits / 2)
  spec (u0, v0, u1, v1) = (run.u0.value(), run.v0.value(), run.u1.value(), run.v1.value())
  big.bit_size_upper_bound(a)
  big.exponents_add(2, leading_bits, cut)
  big.exponents_add(2, leading_bits / 2, leading_bits / 2 + 1)
  big.exponents_add(2, leading_bits / 2, cut)

  // These two cofactors add up to less than half the floor, or a's leading part would be longer.
  cofactors_are_small(v0, v1, run.larger.value(), run.smaller.value(), half)

  // So do these, or b's would be.
  cofactors_are_small(u0, u1, run.larger.value(), run.smaller.value(), half)

  run_leads_from_start(run)
  row_keeps_half(steps.u1, steps.v1, a, b, unit, half)
  row_keeps_half(steps.u0 - steps.u1, steps.v0 - steps.v1, a, b, unit, half)
}

proof fn cofactors_are_small(x: Int, y: Int, larger: Int, smaller: Int, half: Int) {
  require x >= 0,
    y >= 0,
    half > 0,
    larger >= smaller >= 2 * half,
    y * larger + x * smaller < half * (2 * half)
  claim x + y < half
}

proof fn row_keeps_half(u: Int, v: Int, a: Int, b: Int, unit: Int, half: Int) {
  require a >= 0,
    b >= 0,
    unit > 0,
    (0 <= u <= half and 0 <= -v <= half) or (0 <= -u <= half and 0 <= v <= half)

  spec leading = u * (a / unit) + v * (b / unit)
  claim u * a + v * b == leading * unit + u * (a % unit) + v * (b % unit)
  claim if leading >= 2 * half { u * a + v * b >= half * unit }
}
