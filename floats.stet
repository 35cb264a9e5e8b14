// Where the proofs stop.
//
// The prover can't follow float arithmetic that relies on a rounding being exact. So the functions
// that are named here are only tested, and a claim that depends on them says
// `if floats_are_exact() { … }`. Each has its line below as a `tested claim` of its own.
import big { Nat, NatDivision }
import ./arithmetic/long_division { long_divide }
import ./arithmetic/product { fits_transform, transformed_product }

pub spec fn floats_are_exact() -> Bool {
  opaque

  transforms_are_exact() and long_divisions_are_exact()
}

pub spec fn transforms_are_exact() -> Bool {
  every a: Nat {
    every b: Nat {
      if fits_transform(a, b) and transformed_product(a, b) returns some(found) {
        found.value() == a.value() * b.value()
      }
    }
  }
}

pub spec fn long_divisions_are_exact() -> Bool {
  every a: Nat {
    every b: Nat {
      if not b.is_zero() and a.limbs.size >= b.limbs.size and long_divide(a, b) returns found {
        is_division(found, a.value(), b.value())
      }
    }
  }
}

pub spec fn is_division(found: NatDivision, dividend: Int, divisor: Int) -> Bool {
  found.quotient.value() * divisor + found.remainder.value() == dividend
    and found.remainder.value() < divisor
}
