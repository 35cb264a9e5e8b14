part of guess

// If a and b are within `tail` of x and y units, that uses up at most 2 tail / unit of the doubt.
proof fn margin_covers_tails(
  steps: Cofactors,
  x: Int,
  y: Int,
  floor: Int,
  doubt: Int,
  a: Int,
  b: Int,
  unit: Int,
  tail: Int,
) {
  require has_margin(steps, x, y, floor, doubt), unit > 0
  require (a - x * unit).abs() <= tail, (b - y * unit).abs() <= tail
  claim has_margin(steps, a, b, floor * unit, doubt * unit - 2 * tail)

  row_covers_tails(steps.u1, steps.v1, steps.v1.abs(), x, y, floor, doubt, a, b, unit, tail)
  row_covers_tails(
    steps.u0 - steps.u1,
    steps.v0 - steps.v1,
    steps.v0.abs() + steps.v1.abs(),
    x,
    y,
    floor,
    doubt,
    a,
    b,
    unit,
    tail,
  )
}

proof fn row_covers_tails(
  u: Int,
  v: Int,
  size: Int,
  x: Int,
  y: Int,
  floor: Int,
  doubt: Int,
  a: Int,
  b: Int,
  unit: Int,
  tail: Int,
) {
  require u.abs() <= size, v.abs() <= size, u * x + v * y >= floor + doubt * size, unit > 0
  require (a - x * unit).abs() <= tail, (b - y * unit).abs() <= tail
  claim u * a + v * b >= floor * unit + (doubt * unit - 2 * tail) * size

  cofactors.product_is_within(u, a - x * unit, size, tail)
  cofactors.product_is_within(v, b - y * unit, size, tail)
  mul_monotonic(floor + doubt * size, u * x + v * y, unit)
}
