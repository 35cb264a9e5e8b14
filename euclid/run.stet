// Euclid's algorithm on long numbers, keeping the cofactors of all the steps that it has taken.
import big { Nat, NatDivision }
import ./pair { Pair }

// The remainders that are left of a pair (a, b), and the cofactors that give them, as in Steps.
// u0/v0 and u1/v1 are the last two convergents of b/a.
pub data Run { larger: Nat, smaller: Nat, u0: Nat, v0: Nat, u1: Nat, v1: Nat, is_odd: Bool }

pub fn Run.new(take larger: Nat, take smaller: Nat) -> Run {
  Run {
    larger,
    smaller,
    u0: Nat.from_u64(1),
    v0: Nat.zero(),
    u1: Nat.zero(),
    v1: Nat.from_u64(1),
    is_odd: false,
  }
}

// Takes steps for as long as they leave the smaller number, and the gap between the two, at least
// 2^floor_bits.
pub fn Run.advance(edit self, floor_bits: Int) {
  require floor_bits >= 0

  loop {
    @take_passes(floor_bits)
    if @smaller.bit_length() <= floor_bits { return }

    division = @divide()
    gap = @smaller.checked_sub(division.remainder) else panic("a remainder is below its divisor")
    if min(division.remainder.bit_length(), gap.bit_length()) <= floor_bits { return }
    @take_step(division)
  }
}

// Works out the next step in full, without taking it.
pub fn Run.divide(self) -> NatDivision { divide(@larger, @smaller) }

pub fn Run.take_step(edit self, take division: NatDivision) {
  @u0 = @u0.add(division.quotient.mul(@u1))
  @v0 = @v0.add(division.quotient.mul(@v1))
  @larger = division.remainder
  swap(edit @u0, edit @u1)
  swap(edit @v0, edit @v1)
  swap(edit @larger, edit @smaller)
  @is_odd = not @is_odd
}

pub fn divide(dividend: Nat, divisor: Nat) -> NatDivision {
  dividend.div_rem(divisor) else panic("Euclid's algorithm stops at a remainder of 0")
}

// Applies steps that are guessed from two leading words, until no more are certain.
fn Run.take_passes(edit self, floor_bits: Int) {
  var words = take_pair(edit @larger, edit @smaller)
  var us = take_pair(edit @u0, edit @u1), vs = take_pair(edit @v0, edit @v1)
  while words.take_certain_steps(floor_bits) is some(steps) {
    us.extend_cofactors(steps)
    vs.extend_cofactors(steps)
    @is_odd = @is_odd != steps.is_odd
  }

  (@larger, @smaller) = words.into_numbers()
  (@u0, @u1) = us.into_numbers()
  (@v0, @v1) = vs.into_numbers()
}

fn take_pair(edit first: Nat, edit second: Nat) -> Pair {
  Pair(replace(edit first, Nat.zero()), replace(edit second, Nat.zero()))
}
