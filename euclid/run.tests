import random
import ../helpers/nats { any_nat, coprime_pair, nat }
import ./plain { PlainEuclid }

fn plain_run(larger: Nat, smaller: Nat, floor_bits: Int) -> Run {
  var plain = PlainEuclid(larger, smaller)
  while not plain.smaller.is_zero() {
    var next = copy plain
    next.step()
    if not next.is_above(floor_bits) { break }
    plain = next
  }

  Run {
    larger: plain.larger,
    smaller: plain.smaller,
    u0: plain.u0,
    v0: plain.v0,
    u1: plain.u1,
    v1: plain.v1,
    is_odd: plain.count % 2 == 1,
  }
}

fn expect_plain_steps(larger: Nat, smaller: Nat, floor_bits: Int) {
  expected = plain_run(larger, smaller, floor_bits)
  for split_bits in [1, 16, 150, default_split_bits] {
    var run = Run(larger, smaller)
    run.advance(floor_bits, split_bits)
    expect run == expected
  }
}

test "a run takes just the plain steps, for awkward quotients" (seed: u64) {
  set_time_limit(120s)
  var rng = random.new(seed)
  (a, b) = coprime_pair(edit rng, 1 + rng.below(700))
  factor = any_nat(edit rng, rng.below(3)).add(nat(1))
  expect_plain_steps(a.mul(factor), b.mul(factor), rng.below(a.bit_length() + 10))
}

test "a run takes just the plain steps, for runs of zeros and ones" (seed: u64) {
  var rng = random.new(seed)
  smaller = any_nat(edit rng, rng.below(10))
  larger = smaller.add(any_nat(edit rng, rng.below(10)))
  expect_plain_steps(larger, smaller, rng.below(larger.bit_length() + 10))
}
