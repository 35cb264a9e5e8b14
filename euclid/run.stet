// Euclid's algorithm on long numbers, keeping the cofactors of all the steps that it has taken.
import big { Nat, NatDivision }
import ../arithmetic/product { min_threaded_words, product }
import ../arithmetic/quotient { divide }
import ../arithmetic/threads { both }
import ./pair { Pair, may_take_pass }

// A leading part of at least this many bits is worth a run of its own. Below it, passes are faster.
pub const default_split_bits = 240 * 64

// The remainders that are left of a pair (a, b), and the cofactors that give them, as in Steps.
// u0/v0 and u1/v1 are the last two convergents of b/a.
pub data Run { larger: Nat, smaller: Nat, u0: Nat, v0: Nat, u1: Nat, v1: Nat, is_odd: Bool }

pub fn Run.new(take larger: Nat, take smaller: Nat) -> Run {
  Run {
    larger,
    smaller,
    u0: Nat.from_u64(1),
    v0: Nat.zero(),
    u1: Nat.zero(),
    v1: Nat.from_u64(1),
    is_odd: false,
  }
}

// Takes steps for as long as they leave the smaller number, and the gap between the two, at least
// 2^floor_bits.
//
// Tests lower `split_bits`, to take short numbers down the path for long ones.
pub fn Run.advance(edit self, floor_bits: Int, split_bits: Int = default_split_bits) {
  require floor_bits >= 0, split_bits >= 1

  half = @larger.bit_length() / 2
  loop {
    bits = @larger.bit_length()
    leading_bits = min(min(half, bits), 2 * (bits - floor_bits))
    if leading_bits < split_bits {
      @take_passes(floor_bits)
    } else {
      // allow(may-not-terminate): each level of the recursion has at most half the bits of the last.
      steps = take_leading_steps(edit @larger, edit @smaller, leading_bits, split_bits)
      if steps is some(leading) {
        @extend_cofactors(leading)
        continue
      }
    }

    // The leading bits can't decide the next step.
    if @smaller.bit_length() <= floor_bits { return }

    division = @divide()
    gap = @smaller.checked_sub(division.remainder) else panic("a remainder is below its divisor")
    if min(division.remainder.bit_length(), gap.bit_length()) <= floor_bits { return }
    @take_step(division)
  }
}

// Works out the next step in full, without taking it.
pub fn Run.divide(self) -> NatDivision { divide(@larger, @smaller) }

pub fn Run.take_step(edit self, take division: NatDivision) {
  @u0 = @u0.add(product(division.quotient, @u1))
  @v0 = @v0.add(product(division.quotient, @v1))
  @larger = division.remainder
  swap(edit @u0, edit @u1)
  swap(edit @v0, edit @v1)
  swap(edit @larger, edit @smaller)
  @is_odd = not @is_odd
}

// Lehmer's idea on a larger scale, known as the half-gcd: runs the algorithm halfway down the
// numbers' leading bits, and applies those steps to the whole numbers with four multiplications.
// Returns that run, or none if it took no steps.
//
// The run stops while its smaller number and its gap are over twice the sum of its cofactors, so
// the bits that were cut off can't take away half of either. Its steps are therefore certain, and
// they lower the floor of the whole numbers by at most half of `leading_bits`, rounded up.
pub fn take_leading_steps(
  edit larger: Nat,
  edit smaller: Nat,
  leading_bits: Int,
  split_bits: Int,
) -> Run? {
  cut = larger.bit_length() - leading_bits
  var leading = Run(larger.shr(cut), smaller.shr(cut))
  leading.advance(leading_bits / 2 + 1, split_bits)
  if leading.v0.is_zero() { return none }

  (a, b) = (larger.low_bits(cut), smaller.low_bits(cut))
  (larger, smaller) = both(
    leading.is_long(),
    () => corrected(
      leading.larger.shl(cut),
      product(leading.u0, a),
      product(leading.v0, b),
      leading.is_odd,
    ),
    () => corrected(
      leading.smaller.shl(cut),
      product(leading.v1, b),
      product(leading.u1, a),
      leading.is_odd,
    ),
  )
  if larger.compare(smaller) <= 0 { panic("a guessed step didn't hold for the whole numbers") }
  leading
}

// Returns n + (x - y) after an even number of steps, and n - (x - y) after an odd one.
fn corrected(n: Nat, x: Nat, y: Nat, is_odd: Bool) -> Nat {
  total = if is_odd { n.add(y).checked_sub(x) } else { n.add(x).checked_sub(y) }
  total else panic("a guessed step didn't hold for the whole numbers")
}

fn Run.extend_cofactors(edit self, next: Run) {
  (us, vs) = both(
    next.is_long(),
    () => next.applied_to_cofactors(@u0, @u1),
    () => next.applied_to_cofactors(@v0, @v1),
  )

  (@u0, @u1) = us
  (@v0, @v1) = vs
  @is_odd = @is_odd != next.is_odd
}

fn Run.applied_to_cofactors(self, x: Nat, y: Nat) -> (Nat, Nat) {
  (product(@u0, x).add(product(@v0, y)), product(@u1, x).add(product(@v1, y)))
}

// Whether products with the cofactors take long enough to share between cores.
fn Run.is_long(self) -> Bool { @v1.limbs.size >= min_threaded_words }

// Applies steps that are guessed from two leading words, until no more are certain.
simd fn Run.take_passes(edit self, floor_bits: Int) {
  if not may_take_pass(@larger, @smaller) { return }

  growth = max(@larger.bit_length() - floor_bits, 0) + 1
  var remainders = Pair(@larger, @smaller), us = Pair(@u0, @u1, growth), vs = Pair(@v0, @v1, growth)
  remainders.take_certain_steps(floor_bits, 0, steps => {
    us.extend_cofactors(steps)
    vs.extend_cofactors(steps)
    @is_odd = @is_odd != (steps.v1 < 0)
  })

  (@larger, @smaller) = remainders.numbers()
  (@u0, @u1) = us.numbers()
  (@v0, @v1) = vs.numbers()
}
