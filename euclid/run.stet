// Euclid's algorithm on long numbers, keeping the cofactors of all the steps that it has taken.
part proofs/run

import big { Nat, NatDivision, power }
import ../arithmetic/product { min_threaded_product_words, product }
import ../arithmetic/quotient { divide }
import ../arithmetic/threads { both }
import ../trusted { floats_are_exact, is_division }
import ./cofactors { Cofactors, euclid_reaches, no_steps, one_step }
import ./pair { Pair, may_take_pass }

// A leading part of at least this many bits is worth a run of its own. Below it, passes are faster.
pub const default_split_bits = 240 * 64

// The remainders that are left of a pair (a, b), and the cofactors that give them, as in Steps.
// u0/v0 and u1/v1 are the last two convergents of b/a.
pub data Run { larger: Nat, smaller: Nat, u0: Nat, v0: Nat, u1: Nat, v1: Nat, is_odd: Bool }

pub fn Run.new(take larger: Nat, take smaller: Nat) -> Run {
  claim result.larger == larger and result.smaller == smaller
  claim result.cofactors() == no_steps() and not result.is_odd

  Run {
    larger,
    smaller,
    u0: Nat.from_u64(1),
    v0: Nat.zero(),
    u1: Nat.zero(),
    v1: Nat.from_u64(1),
    is_odd: false,
  }
}

// Takes steps for as long as they leave the smaller number, and the gap between the two, at least
// 2^floor_bits.
//
// Tests lower `split_bits`, to take short numbers down the path for long ones.
pub fn Run.advance(edit self, floor_bits: Int, split_bits: Int = default_split_bits) {
  claim if floats_are_exact() and (old self).is_valid() { @carries_on(old self, floor_bits) }

  require floor_bits >= 0, split_bits >= 1

  half = @larger.bit_length() / 2
  loop {
    invariant if floats_are_exact() and (old self).is_valid() { @carries_on(old self, floor_bits) }

    spec before = self
    bits = @larger.bit_length()
    leading_bits = min(min(half, bits), 2 * (bits - floor_bits))
    if leading_bits < split_bits {
      if may_take_pass(@larger, @smaller) { self = @after_passes(floor_bits) }
    } else {
      // allow(may-not-terminate): each level of the recursion has at most half the bits of the last.
      steps = take_leading_steps(edit @larger, edit @smaller, leading_bits, split_bits)
      if steps is some(leading) {
        @extend_cofactors(leading)
        proof if floats_are_exact() and before.is_valid() {
          big.power_of_two_is_monotonic(floor_bits, bits - leading_bits + leading_bits / 2)
          run_is_extended(before, leading.cofactors(), self)
        }

        continue
      }
    }

    // The leading bits can't decide the next step.
    prove if floats_are_exact() and (old self).is_valid() { @carries_on(old self, floor_bits) }
    if @smaller.bit_length() <= floor_bits { return }

    division = @divide()
    gap = @smaller.checked_sub(division.remainder) else panic("a remainder is below its divisor")
    if min(division.remainder.bit_length(), gap.bit_length()) <= floor_bits { return }
    proof long_is_above(division.remainder.value(), floor_bits)
    proof long_is_above(gap.value(), floor_bits)
    @take_step(division)
  }
}

// Works out the next step in full, without taking it.
pub fn Run.divide(self) -> NatDivision {
  claim if floats_are_exact() { is_division(result, @larger.value(), @smaller.value()) }

  divide(@larger, @smaller)
}

pub fn Run.take_step(edit self, take division: NatDivision) {
  spec before = old self
  claim if floats_are_exact()
      and before.is_valid()
      and is_division(division, before.larger.value(), before.smaller.value()) {
    @is_valid()
      and @start() == before.start()
      and @v1.value() == before.v0.value() + division.quotient.value() * before.v1.value()
  }

  claim @larger == before.smaller and @smaller == division.remainder and @v0 == before.v1

  spec quotient = division.quotient.value()
  spec is_next = is_division(division, @larger.value(), @smaller.value())
  @u0 = @u0.add(product(division.quotient, @u1))
  @v0 = @v0.add(product(division.quotient, @v1))
  @larger = division.remainder
  swap(edit @u0, edit @u1)
  swap(edit @v0, edit @v1)
  swap(edit @larger, edit @smaller)
  @is_odd = not @is_odd
  proof if floats_are_exact() and before.is_valid() and is_next {
    run_is_extended(before, one_step(quotient), self)
  }
}

// Lehmer's idea on a larger scale, known as the half-gcd: runs the algorithm halfway down the
// numbers' leading bits, and applies those steps to the whole numbers with four multiplications.
// Returns that run, or none if it took no steps.
//
// The run stops while its smaller number and its gap are over twice the sum of its cofactors, so
// the bits that were cut off can't take away half of either. `leading_steps_hold` proves that.
pub fn take_leading_steps(
  edit larger: Nat,
  edit smaller: Nat,
  leading_bits: Int,
  split_bits: Int,
) -> Run? {
  spec a = (old larger).value()
  spec b = (old smaller).value()
  claim if result is none { larger == old larger and smaller == old smaller }
  claim if floats_are_exact() and a >= b and result is some(run) {
    run.is_valid()
      and run.cofactors().are_well_formed()
      and euclid_reaches(a, b, larger.value(), smaller.value())
      and larger.value() == run.cofactors().larger_left(a, b)
      and smaller.value() == run.cofactors().smaller_left(a, b)
      and is_above(
        larger.value(),
        smaller.value(),
        big.bit_size(a) - leading_bits + leading_bits / 2,
      )
  }

  require 0 <= leading_bits <= larger.bit_length()

  cut = larger.bit_length() - leading_bits
  var leading = Run(larger.shr(cut), smaller.shr(cut))
  proof if a >= b { quotients_keep_order(a, b, power(2, cut)) }
  leading.advance(leading_bits / 2 + 1, split_bits)
  if leading.v0.is_zero() { return none }

  proof if floats_are_exact() and a >= b { leading_steps_hold(leading, a, b, cut, leading_bits) }
  proof if floats_are_exact() and a >= b { cofactors.steps_are_euclids(leading.cofactors(), a, b) }
  (a_low, b_low) = (larger.low_bits(cut), smaller.low_bits(cut))
  (larger, smaller) = both(
    leading.is_long(),
    () => corrected(
      leading.larger.shl(cut),
      product(leading.u0, a_low),
      product(leading.v0, b_low),
      leading.is_odd,
    ),
    () => corrected(
      leading.smaller.shl(cut),
      product(leading.v1, b_low),
      product(leading.u1, a_low),
      leading.is_odd,
    ),
  )
  if larger.compare(smaller) <= 0 { panic("a guessed step didn't hold for the whole numbers") }
  leading
}

// Returns n + (x - y) after an even number of steps, and n - (x - y) after an odd one.
fn corrected(n: Nat, x: Nat, y: Nat, is_odd: Bool) -> Nat {
  claim result.value()
    == n.value() + if is_odd { y.value() - x.value() } else { x.value() - y.value() }

  total = if is_odd { n.add(y).checked_sub(x) } else { n.add(x).checked_sub(y) }
  total else panic("a guessed step didn't hold for the whole numbers")
}

fn Run.extend_cofactors(edit self, next: Run) {
  claim if floats_are_exact() {
    @cofactors() == (old self).cofactors().then(next.cofactors())
  }

  claim @larger == old @larger and @smaller == old @smaller

  (us, vs) = both(
    next.is_long(),
    () => next.applied_to_cofactors(@u0, @u1),
    () => next.applied_to_cofactors(@v0, @v1),
  )

  (@u0, @u1) = us
  (@v0, @v1) = vs
  @is_odd = @is_odd != next.is_odd
}

fn Run.applied_to_cofactors(self, x: Nat, y: Nat) -> (Nat, Nat) {
  claim if floats_are_exact() {
    result.0.value() == @u0.value() * x.value() + @v0.value() * y.value()
      and result.1.value() == @u1.value() * x.value() + @v1.value() * y.value()
  }

  (product(@u0, x).add(product(@v0, y)), product(@u1, x).add(product(@v1, y)))
}

// Whether products with the cofactors take long enough to share between cores.
fn Run.is_long(self) -> Bool { @v1.limbs.size >= min_threaded_product_words }

// Applies steps that are guessed from two leading words, until no more are certain.
pub simd fn Run.after_passes(self, floor_bits: Int) -> Run {
  tested claim if @is_valid() { result.carries_on(self, floor_bits) }
  tested claim before Pair.guess_during(pair, pass, windows, _) { pair.has_windows(pass, windows) }

  require floor_bits >= 0, @larger.compare(@smaller) >= 0

  growth = max(@larger.bit_length() - floor_bits, 0) + 1
  var remainders = Pair(@larger, @smaller), us = Pair(@u0, @u1, growth), vs = Pair(@v0, @v1, growth)
  var is_odd = @is_odd
  remainders.take_certain_steps(floor_bits, 0, steps => {
    us.extend_cofactors(steps)
    vs.extend_cofactors(steps)
    is_odd = is_odd != (steps.v1 < 0)
  })

  (larger, smaller) = remainders.numbers()
  (u0, u1) = us.numbers()
  (v0, v1) = vs.numbers()
  Run { larger, smaller, u0, v0, u1, v1, is_odd }
}

// The claims above are written in terms of these definitions, which are never compiled.

pub spec fn Run.cofactors(self) -> Cofactors {
  (u0, v0, u1, v1) = (@u0.value(), @v0.value(), @u1.value(), @v1.value())
  if @is_odd {
    Cofactors { u0: -u0, v0, u1, v1: -v1 }
  } else {
    Cofactors { u0, v0: -v0, u1: -u1, v1 }
  }
}

pub spec fn Run.is_valid(self) -> Bool {
  @cofactors().are_valid() and @smaller.value() <= @larger.value()
}

// The pair that the run began with.
pub spec fn Run.start(self) -> (Int, Int) {
  (
    @v1.value() * @larger.value() + @v0.value() * @smaller.value(),
    @u1.value() * @larger.value() + @u0.value() * @smaller.value(),
  )
}

// Whether this is the earlier run, or that run after more steps which keep to the floor.
pub spec fn Run.carries_on(self, earlier: Run, floor_bits: Int) -> Bool {
  @is_valid()
    and @start() == earlier.start()
    and (self == earlier or is_above(@larger.value(), @smaller.value(), floor_bits))
}

pub spec fn is_above(larger: Int, smaller: Int, floor_bits: Int) -> Bool {
  min(smaller, larger - smaller) >= power(2, floor_bits)
}

// This states part of the rule on guessed steps, so it stays although no proof cites it. However
// its steps were found, a valid run that has kept to a floor is where the plain algorithm gets to.
// `Run.advance` claims that its run is one of those, unless it took no step.
pub proof fn run_is_euclids(run: Run, floor_bits: Int) {
  require run.is_valid(), is_above(run.larger.value(), run.smaller.value(), floor_bits)
  claim euclid_reaches(run.start().0, run.start().1, run.larger.value(), run.smaller.value())

  run_leads_from_start(run)
  cofactors.steps_are_euclids(run.cofactors(), run.start().0, run.start().1)
}
