import random
import ../helpers/nats { any_nat, coprime_pair, nat }
import ./plain { PlainEuclid }

// Follows each pass with the plain algorithm, which has to take just the same steps. Returns the
// remainders that are left.
fn expect_plain_passes(larger: Nat, smaller: Nat, floor_bits: Int) -> PlainEuclid {
  var plain = PlainEuclid(larger, smaller), remainders = Pair(larger, smaller)
  var passes = List<Steps>()
  remainders.take_certain_steps(floor_bits, 0, steps => passes.push(steps))

  for steps in passes {
    plain = PlainEuclid(plain.larger, plain.smaller)
    while plain.v0 != nat(u64(steps.v0.abs())) or plain.v1 != nat(u64(steps.v1.abs())) {
      plain.step()
    }

    expect plain.is_above(floor_bits)
  }

  expect remainders.numbers() == (plain.larger, plain.smaller)
  plain
}

test "each pass lands where the plain algorithm does" (seed: u64) {
  var rng = random.new(seed)
  (a, b) = coprime_pair(edit rng, 1 + rng.below(500))
  factor = any_nat(edit rng, rng.below(3) * rng.below(15)).add(nat(1))
  floor_bits = rng.below(200)

  var plain = PlainEuclid(a.mul(factor), b.mul(factor))
  while not plain.smaller.is_zero() {
    plain = expect_plain_passes(plain.larger, plain.smaller, floor_bits)
    plain.step()
  }
}

test "many passes in a row leave the plain remainders and cofactors" (seed: u64) {
  var rng = random.new(seed)
  smaller = any_nat(edit rng, rng.below(24))
  var plain = PlainEuclid(smaller.add(any_nat(edit rng, smaller.limbs.size)), smaller)
  var words = Pair(plain.larger, plain.smaller), vs = Pair(nat(0), nat(1), 64 * 25)
  words.take_certain_steps(0, 0, steps => vs.extend_cofactors(steps))

  remainders = words.numbers()
  while plain.smaller != remainders.1 { plain.step() }
  expect remainders.0 == plain.larger and vs.numbers() == (plain.v0, plain.v1)
}

// A whole number up to the limit, which is often at it or just inside.
fn any_digit(edit rng: random.Rng, limit: Int) -> Int {
  size = [limit - rng.below(3), limit / 2 + rng.below(3) - 1, rng.below(limit)][rng.below(3)]
  if rng.chance(0.5) { size } else { -size }
}

test "products of the largest cofactors and digits are exact, and leave room for a carry" (
  seed: u64,
) {
  var rng = random.new(seed)
  u = any_digit(edit rng, (1 << cofactor_bits) - 1)
  v = any_digit(edit rng, (1 << cofactor_bits) - 1)
  var a = [0.0; lanes], b = [0.0; lanes]
  for k in 0..lanes {
    a[k] = F64(any_digit(edit rng, max_whole_digit))
    b[k] = F64(any_digit(edit rng, max_whole_digit))
  }

  halves = products(F64(u), a, F64(v), b)
  for k in 0..lanes {
    expect (i128(whole(halves.high[k])) << digit_bits) + whole(halves.low[k])
      == i128(u) * whole(a[k]) + i128(v) * whole(b[k])
    expect max(halves.high[k].abs(), halves.low[k].abs()) <= max_digit / 2.0
  }
}
