import random
import ../helpers/nats { any_nat, nat }

test "every method agrees with the big library, on and around a multiple" (seed: u64) {
  var rng = random.new(seed)
  divisor = any_nat(edit rng, rng.below(36)).shr(rng.below(64)).add(nat(1))
  multiple = any_nat(edit rng, rng.below(30)).mul(divisor)
  for rest in [nat(0), divisor.checked_sub(nat(1)) else panic("it's positive"), divisor.shr(1)] {
    dividend = multiple.add(rest)
    expect dividend.div_rem(divisor) == divide(dividend, divisor)
    expect dividend.div_rem(divisor) == divide(dividend, divisor, split_words: 4)
  }
}
