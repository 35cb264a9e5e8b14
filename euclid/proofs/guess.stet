part of guess

// Tails of less than one unit move a remainder by at most its `v` units.
proof fn doubt_is_bounded(steps: Steps, x: Int, y: Int, unit: Int, x_tail: Int, y_tail: Int) {
  require steps.are_well_formed(), 0 <= x_tail < unit, 0 <= y_tail < unit

  spec a = x * unit + x_tail
  spec b = y * unit + y_tail
  claim steps.smaller_left(a, b) >= unit * (steps.smaller_left(x, y) - steps.v1)
  claim steps.larger_left(a, b) - steps.smaller_left(a, b)
    >= unit * (steps.larger_left(x, y) - steps.smaller_left(x, y) - steps.v0 - steps.v1)
}

// The second round ran on x and y, the leading words of what the first left of a and b. Its extra
// margin is at least 2^32 for each unit of its cofactors, which covers their growth.
proof fn rounds_combine(first: Steps, second: Steps, a: Int, b: Int, x: Int, y: Int, unit: Int) {
  require first.are_well_formed(),
    first.v1 < round_limit,
    second.have_margin_for(x, y),
    unit >= 1 << 32
  require 0 <= first.larger_left(a, b) - x * unit < unit,
    0 <= first.smaller_left(a, b) - y * unit < unit
  claim followed_by(first, second).are_certain_for(a, b) and followed_by(first, second).v1 < 1 << 63

  spec both = followed_by(first, second)
  spec r0 = first.larger_left(a, b)
  spec r1 = first.smaller_left(a, b)
  doubt_is_bounded(second, x, y, unit, r0 - x * unit, r1 - y * unit)
  prove both.larger_left(a, b) == second.larger_left(r0, r1)
  prove both.v0 <= second.v0 * (1 << 32) and both.v1 <= second.v1 * (1 << 32)
  prove second.smaller_left(r0, r1) >= unit * (second.v1 + 1)
  prove second.larger_left(r0, r1) - second.smaller_left(r0, r1)
    >= unit * (second.v0 + second.v1 + 1)
  prove both.are_well_formed()
}
