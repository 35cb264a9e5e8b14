// Fractions for the tests, checks and benchmarks to try.
import big { Nat }
import fractions { Fraction }
import ./nats { nat }

pub fn ratio(n: Nat, d: Nat) -> Fraction { Fraction.from_integers(n.to_integer(), d.to_integer()) }

pub fn whole(n: Nat) -> Fraction { ratio(n, nat(1)) }

pub fn power_of(base: u64, exponent: Int) -> Fraction {
  size = whole(nat(base).pow(exponent.abs()))
  if exponent < 0 { size.reciprocal() } else { size }
}

// 1 + 1/2 + … + 1/count, whose parts are long.
pub fn harmonic_sum(count: Int) -> Fraction {
  var total = Fraction.from_int(0)
  for n in 1..=count { total = total.add(Fraction.new(1, n)) }
  total
}
