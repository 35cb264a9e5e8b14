// The four functions that the proofs take on trust.
//
// The prover can't follow float arithmetic that relies on a rounding being exact. So the functions
// that are named here are only tested, and a claim that depends on them says
// `if floats_are_exact() { … }`. Each has its line below as a `tested claim` of its own.
import big { Nat, NatDivision }
import ./arithmetic/long_division { long_divide }
import ./arithmetic/product { fits_transform, transformed_product }
import ./euclid/divisors { euclid_gcd }
import ./euclid/lehmer { after_passes, are_in_order_with_gcd }
import ./euclid/run { Run }

pub spec fn floats_are_exact() -> Bool {
  opaque

  transforms_are_exact()
    and long_divisions_are_exact()
    and passes_keep_gcds()
    and passes_carry_runs_on()
}

pub spec fn transforms_are_exact() -> Bool {
  every a: Nat {
    every b: Nat {
      if fits_transform(a, b) and transformed_product(a, b) returns some(found) {
        found.value() == a.value() * b.value()
      }
    }
  }
}

pub spec fn long_divisions_are_exact() -> Bool {
  every a: Nat {
    every b: Nat {
      if not b.is_zero() and a.limbs.size >= b.limbs.size and long_divide(a, b) returns found {
        is_division(found, a.value(), b.value())
      }
    }
  }
}

pub spec fn passes_keep_gcds() -> Bool {
  every a: Nat {
    every b: Nat {
      if a.value() >= b.value() and after_passes(a, b) returns some((larger, smaller)) {
        are_in_order_with_gcd(larger, smaller, euclid_gcd(a.value(), b.value()))
      }
    }
  }
}

pub spec fn passes_carry_runs_on() -> Bool {
  every run: Run {
    every floor_bits: Int {
      if run.is_valid() and floor_bits >= 0 and run.after_passes(floor_bits) returns later {
        later.carries_on(run, floor_bits)
      }
    }
  }
}

pub spec fn is_division(found: NatDivision, dividend: Int, divisor: Int) -> Bool {
  found.quotient.value() * divisor + found.remainder.value() == dividend
    and found.remainder.value() < divisor
}
