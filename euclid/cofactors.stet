// What it means for four cofactors to be steps of Euclid's algorithm. None of this is compiled.

// They turn the pair (a, b) into (u0 a + v0 b, u1 a + v1 b).
pub spec data Cofactors { u0: Int, v0: Int, u1: Int, v1: Int }

pub spec fn no_steps() -> Cofactors { Cofactors { u0: 1, v0: 0, u1: 0, v1: 1 } }

pub spec fn one_step(quotient: Int) -> Cofactors {
  Cofactors { u0: 0, v0: 1, u1: 1, v1: -quotient }
}

pub spec fn Cofactors.larger_left(self, a: Int, b: Int) -> Int { @u0 * a + @v0 * b }
pub spec fn Cofactors.smaller_left(self, a: Int, b: Int) -> Int { @u1 * a + @v1 * b }

pub spec fn Cofactors.then(self, next: Cofactors) -> Cofactors {
  Cofactors {
    u0: next.larger_left(@u0, @u1),
    v0: next.larger_left(@v0, @v1),
    u1: next.smaller_left(@u0, @u1),
    v1: next.smaller_left(@v0, @v1),
  }
}

// Whether these are the cofactors of at least one step. The determinant means that the steps can be
// undone in whole numbers, so they keep every common divisor, and add none.
pub spec fn Cofactors.are_well_formed(self) -> Bool {
  @u0 * @v1 - @v0 * @u1 == (if @v1 > 0 { 1 } else { -1 })
    and if @v1 > 0 {
      0 <= @u0 <= -@v0 <= @v1 and @u0 <= -@u1 <= @v1 and @v0 < 0
    } else {
      0 <= -@u0 <= @v0 <= -@v1 and -@u0 <= @u1 <= -@v1 and @v0 > 0
    }
}

pub spec fn Cofactors.are_valid(self) -> Bool { self == no_steps() or @are_well_formed() }

// Whether the plain algorithm, starting from (a, b), comes to the pair (c, d).
pub spec fn euclid_reaches(a: Int, b: Int, c: Int, d: Int) -> Bool {
  opaque

  decreases max(b, 0)

  (a == c and b == d) or (b > 0 and euclid_reaches(b, a % b, c, d))
}

// If valid cofactors leave two positive numbers with the larger first, each of their quotients was
// the one that the plain algorithm finds.
pub proof fn steps_are_euclids(steps: Cofactors, a: Int, b: Int) {
  require steps.are_valid(), 0 < steps.smaller_left(a, b) < steps.larger_left(a, b)
  decreases steps.u0.abs() + steps.v0.abs() + steps.u1.abs() + steps.v1.abs()
  claim euclid_reaches(a, b, steps.larger_left(a, b), steps.smaller_left(a, b))

  spec (c, d) = (steps.larger_left(a, b), steps.smaller_left(a, b))
  if steps != no_steps() {
    spec quotient = steps.last_quotient()
    step_is_undone(steps, a, b)
    steps_are_euclids(steps.undone(), a, b)
    reaches_next(a, b, quotient * c + d, c)
  }
}

proof fn reaches_next(a: Int, b: Int, c: Int, d: Int) {
  require euclid_reaches(a, b, c, d), d > 0
  decreases max(b, 0)
  claim euclid_reaches(a, b, d, c % d)

  if a != c or b != d { reaches_next(b, a % b, c, d) }
}

pub proof fn steps_follow(first: Cofactors, next: Cofactors, a: Int, b: Int) {
  spec (c, d) = (first.larger_left(a, b), first.smaller_left(a, b))
  claim first.then(next).larger_left(a, b) == next.larger_left(c, d)
  claim first.then(next).smaller_left(a, b) == next.smaller_left(c, d)
}

pub proof fn steps_stay_valid(first: Cofactors, next: Cofactors) {
  require first.are_valid(), next.are_well_formed()

  spec both = first.then(next)
  claim both.are_well_formed() and (both.v1 > 0) == ((first.v1 > 0) == (next.v1 > 0))

  if first != no_steps() {
    spec (p, q, r, s) = (first.u0.abs(), first.v0.abs(), first.u1.abs(), first.v1.abs())
    spec (w, x, y, z) = (next.u0.abs(), next.v0.abs(), next.u1.abs(), next.v1.abs())
    spec sign = if (first.v1 > 0) == (next.v1 > 0) { 1 } else { -1 }
    prove sign * both.u0 == w * p + x * r and sign * both.v0 == -(w * q + x * s)
    prove sign * both.u1 == -(y * p + z * r) and sign * both.v1 == y * q + z * s

    sums_grow(w, p, x, r, w, q, x, s)
    sums_grow(w, p, x, r, y, p, z, r)
    sums_grow(w, q, x, s, y, q, z, s)
    sums_grow(y, p, z, r, y, q, z, s)
    sums_grow(0, q, 1, 1, w, q, x, s)
    prove both.u0 * both.v1 - both.v0 * both.u1
      == (first.u0 * first.v1 - first.v0 * first.u1) * (next.u0 * next.v1 - next.v0 * next.u1)
    prove both.u0 * both.v1 - both.v0 * both.u1 == sign
  }
}

proof fn sums_grow(a: Int, b: Int, c: Int, d: Int, w: Int, x: Int, y: Int, z: Int) {
  require 0 <= a <= w, 0 <= b <= x, 0 <= c <= y, 0 <= d <= z
  claim 0 <= a * b + c * d <= w * x + y * z
}

// The numbers that the steps began with, in terms of those that they leave.
pub proof fn steps_lead_back(steps: Cofactors, a: Int, b: Int) {
  require steps.are_valid()

  spec (c, d) = (steps.larger_left(a, b), steps.smaller_left(a, b))
  claim a == steps.v1.abs() * c + steps.v0.abs() * d
  claim b == steps.u1.abs() * c + steps.u0.abs() * d
}

// The last quotient is in the cofactors, though near the start one of their two ratios may be too
// large.
pub spec fn Cofactors.last_quotient(self) -> Int {
  by_v = if @v0 == 0 { 0 } else { @v1.abs() / @v0.abs() }
  if @u0 == 0 { by_v } else { min(by_v, @u1.abs() / @u0.abs()) }
}

// The same steps, without the last.
pub spec fn Cofactors.undone(self) -> Cofactors {
  quotient = @last_quotient()
  Cofactors { u0: quotient * @u0 + @u1, v0: quotient * @v0 + @v1, u1: @u0, v1: @v0 }
}

pub proof fn step_is_undone(steps: Cofactors, a: Int, b: Int) {
  require steps.are_well_formed()

  spec quotient = steps.last_quotient()
  spec before = steps.undone()
  claim quotient >= 1 and before.are_valid()
  claim before.u0.abs() <= steps.u1.abs() and before.v0.abs() < steps.v1.abs()
  claim before.larger_left(a, b) == quotient * steps.larger_left(a, b) + steps.smaller_left(a, b)
  claim before.smaller_left(a, b) == steps.larger_left(a, b)

  spec (p, q, r, s) = (steps.u0.abs(), steps.v0.abs(), steps.u1.abs(), steps.v1.abs())
  spec sign = if steps.v1 > 0 { 1 } else { -1 }

  // If u0 is 0, this was the only step.
  if p != 0 {
    smaller_cofactors_are_in_order(p, q, r - quotient * p, s - quotient * q, quotient, sign)
  }
}

proof fn smaller_cofactors_are_in_order(p: Int, q: Int, u: Int, v: Int, quotient: Int, sign: Int) {
  require 1 <= p <= q, u >= 0, v >= 0, u < p or v < q, sign.abs() == 1, p * v - q * u == sign
  require u + quotient * p <= v + quotient * q
  claim u <= p and 1 <= v <= q and u <= v
}

pub proof fn product_is_within(a: Int, b: Int, most_a: Int, most_b: Int) {
  require a.abs() <= most_a, b.abs() <= most_b
  claim -(most_a * most_b) <= a * b <= most_a * most_b
}
