// The plain version of Euclid's algorithm, which uses nothing of the package's own.
import big { Nat }
import ../helpers/nats { nat }

// Where the algorithm has got to, with the cofactors that lead there.
pub data PlainEuclid { larger: Nat, smaller: Nat, u0: Nat, v0: Nat, u1: Nat, v1: Nat, count: Int }

pub fn PlainEuclid.new(larger: Nat, smaller: Nat) -> PlainEuclid {
  PlainEuclid { larger, smaller, u0: nat(1), v0: nat(0), u1: nat(0), v1: nat(1), count: 0 }
}

pub fn PlainEuclid.step(edit self) {
  division = @larger.div_rem(@smaller) else panic("Euclid's algorithm has already ended")
  self = PlainEuclid {
    larger: @smaller,
    smaller: division.remainder,
    u0: @u1,
    v0: @v1,
    u1: @u0.add(division.quotient.mul(@u1)),
    v1: @v0.add(division.quotient.mul(@v1)),
    count: @count + 1,
  }
}

// Whether the smaller number and the gap between the two are both at least 2^floor_bits.
pub fn PlainEuclid.is_above(self, floor_bits: Int) -> Bool {
  @smaller.bit_length() > floor_bits
    and @larger.checked_sub(@smaller) is some(gap)
    and gap.bit_length() > floor_bits
}

pub fn plain_gcd(a: Nat, b: Nat) -> Nat {
  var larger = a, smaller = b
  while larger.div_rem(smaller) is some(division) {
    (larger, smaller) = (smaller, division.remainder)
  }

  larger
}
