import random
import ./euclid/plain { plain_gcd }
import ./helpers/nats { any_nat, nat }

test "the whole common divisor is canceled, whatever the lengths" (seed: u64) {
  var rng = random.new(seed)
  planted = any_nat(edit rng, rng.below(5)).add(nat(1))
  a = any_nat(edit rng, rng.below(7)).mul(planted)
  b = any_nat(edit rng, rng.below(7)).add(nat(1)).mul(planted)
  factor = plain_gcd(a, b)

  if canceled(a, b) is some(parts) {
    expect parts.factor == factor and factor != nat(1)
    expect parts.first.mul(factor) == a and parts.second.mul(factor) == b
  } else {
    expect factor == nat(1)
  }
}
