import random
import ./helpers/nats { any_nat, nat }

test "ratios of any lengths compare as their cross products do" (seed: u64) {
  var rng = random.new(seed)
  parts = List.filled_by(4, _ => any_nat(edit rng, 3).shr(rng.below(4) * 63).add(nat(1)))
  [a, b, c, d] = parts else panic("there are four")
  expect compare_ratios(a, b, c, d) == a.mul(d).compare(c.mul(b))
}

test "ratios that first differ at any bit are told apart" (seed: u64) {
  var rng = random.new(seed)
  parts = List.filled_by(3, _ => any_nat(edit rng, 3).shr(rng.below(192)).add(nat(1)))
  [a, b, scale] = parts else panic("there are three")
  (c, d) = (a.mul(scale), b.mul(scale))
  expect compare_ratios(a, b, c, d) == 0

  for bit in 0..c.bit_length() + 3 {
    more = c.add(nat(1).shl(bit))
    expect compare_ratios(a, b, more, d) == -1 and compare_ratios(more, d, a, b) == 1
  }
}
