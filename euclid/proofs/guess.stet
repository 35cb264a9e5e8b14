part of guess

// Tails of less than one unit move a remainder by at most its `v` units.
proof fn doubt_is_bounded(steps: Steps, x: Int, y: Int, unit: Int, x_tail: Int, y_tail: Int) {
  require steps.are_well_formed(), 0 <= x_tail < unit, 0 <= y_tail < unit

  spec a = x * unit + x_tail
  spec b = y * unit + y_tail
  claim steps.smaller_left(a, b) >= unit * (steps.smaller_left(x, y) - steps.v1)
  claim steps.larger_left(a, b) - steps.smaller_left(a, b)
    >= unit * (steps.larger_left(x, y) - steps.smaller_left(x, y) - steps.v0 - steps.v1)

  prove steps.smaller_left(a, b)
    == unit * steps.smaller_left(x, y) + steps.smaller_left(x_tail, y_tail)
  prove steps.larger_left(a, b)
    == unit * steps.larger_left(x, y) + steps.larger_left(x_tail, y_tail)
  prove 0 <= steps.u0 * x_tail <= steps.v0 * unit and 0 <= steps.v0 * y_tail <= steps.v0 * unit
  prove 0 <= steps.u1 * x_tail <= steps.v1 * unit and 0 <= steps.v1 * y_tail <= steps.v1 * unit
}

proof fn cut_twice(n: Int, scale: Int) {
  require n >= 0, scale >= 1
  claim 0 <= n - n / (1 << 32) / scale * (scale * (1 << 32)) < scale * (1 << 32)
}

// The second round ran on x and y, the leading words of what the first left of a and b. Its extra
// margin is at least 2^32 for each unit of its cofactors, which covers their growth.
proof fn rounds_combine(first: Steps, second: Steps, a: Int, b: Int, x: Int, y: Int, unit: Int) {
  require first.are_well_formed(),
    first.v1 < round_limit,
    second.have_margin_for(x, y),
    unit >= 1 << 32
  require 0 <= first.larger_left(a, b) - x * unit < unit,
    0 <= first.smaller_left(a, b) - y * unit < unit
  claim followed_by(first, second).are_certain_for(a, b) and followed_by(first, second).v1 < 1 << 63

  spec both = followed_by(first, second)
  spec r0 = first.larger_left(a, b)
  spec r1 = first.smaller_left(a, b)
  doubt_is_bounded(second, x, y, unit, r0 - x * unit, r1 - y * unit)
  prove both.larger_left(a, b) == second.larger_left(r0, r1)
  prove both.smaller_left(a, b) == second.smaller_left(r0, r1)
  prove both.v0 <= second.v0 * (1 << 32) and both.v1 <= second.v1 * (1 << 32)
  prove second.smaller_left(r0, r1) >= unit * (second.v1 + 1)
  prove second.larger_left(r0, r1) - second.smaller_left(r0, r1)
    >= unit * (second.v0 + second.v1 + 1)
  prove both.u0 * both.v1 - both.v0 * both.u1
    == (first.u0 * first.v1 - first.v0 * first.u1) * (second.u0 * second.v1 - second.v0 * second.u1)
  prove both.are_well_formed()
}
